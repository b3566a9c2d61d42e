import test_tabs { css }
import ./rules/hills { Hill }
import ./rules/season { with_crop }
import ./testing/playing { idle_through_a_day, open_evening, reopen, store, title_shown }
import ./testing/samples { fair_crop, idle_evening, nearly_ripe }
import ./testing/terrace_pictures { colors_in, colors_of_a_patch, flowers_of, is_gold, is_purple }

with test_tabs

test "the harvest gives each terrace's yield, and its first dawn beside its last evening" {
  set_time_limit(2m)
  tab = open_evening(with_crop(idle_evening(date: 5), Crop { ..fair_crop(), weeds: [] }))

  tab.click("See the harvest")
  expect title_shown(tab) == "A harvest of 80% ★★☆"
  expect tab.has_text(css("#yield"), "The terraces yield 1,064 of a possible 1,320. ")
  expect tab.texts(css(".terrace p")) == [
    "70 plants at stage 5: a yield of 350",
    "56 plants at stage 4: a yield of 224",
    "50 plants at stage 5: a yield of 250",
    "80 plants at stage 3: a yield of 240",
  ]

  expect tab.texts(css("figcaption"))[..2] == ["First dawn", "Last evening"]
  shrine = Hill.steps.hillside().plots[0]
  first_weeds = flowers_of(crop_in(shrine, Crop(Hill.steps.hillside())))
  expect colors_in(tab, shrine, "before", first_weeds).count(is_purple) == 27
  expect colors_in(tab, shrine, "after", first_weeds).count(is_purple) == 0
  expect colors_of_a_patch(tab, shrine, "before").count(is_gold) == 0
  expect colors_of_a_patch(tab, shrine, "after").count(is_gold) > 10
}

test "a later harvest of 70% leaves the best at 80%, even if the first was never looked at" {
  set_time_limit(2m)
  tab = open_evening(nearly_ripe([4, 4, 4, 4]))
  idle_through_a_day(tab)
  tab.reload()
  expect tab.texts(css(".harvest")) == ["Best harvest 80% ★★☆"]

  store(tab, nearly_ripe([3, 3, 4, 4]))
  reopen(tab)
  idle_through_a_day(tab)
  tab.click("See the harvest")
  expect title_shown(tab) == "A harvest of 70% ★☆☆"
    and tab.is_visible("Your best harvest here is 80%.")
  tab.click("Menu")
  expect tab.texts(css(".season")) == ["Season over: 70%"]
  expect tab.texts(css(".harvest")) == ["Best harvest 80% ★★☆"]
  reopen(tab)
  expect title_shown(tab) == "Day 5 of 5" and not tab.is_visible("Next day")
}
