import test_tabs { css }
import ./rules/crop { Crop }
import ./rules/rice { Patch }
import ./rules/season { with_crop }
import ./testing/playing {
  call_home_at_once, open_evening, open_menu, reading, reopen, store, title_shown,
}
import ./testing/samples { after_weeding, tomorrow, with_two_out }
import ./testing/shots { color_over, read_ring, temper_by_color }
import ./testing/terrace_pictures {
  colors_in, colors_of_a_patch, flowers_of, is_leaf, is_purple, is_straw, roots_of,
}

with test_tabs

test "five days of calling home at once get shorter and weedier, and speak of no stars" {
  set_time_limit(2m)
  tab = open_menu()
  expect not tab.is_visible("Continue")
  tab.click("New season")
  for index, daylight in ["1:30", "1:21", "1:12", "1:03", "0:54"] {
    if index > 0 { tab.click("Next day") }
    expect tab.texts(css(".hud dd"))
      == [daylight, "{index + 1} of 5", "0 of 4", "100%", "0 out, 12 home"]
    expect tab.count(css(".gauge")) == 0
    call_home_at_once(tab)
    expect title_shown(tab) == "Day {index + 1} of 5"
    expect tab.is_visible("Counted through the gate: 12 of 12")
    expect tab.texts(css("#growth"))
      == ["No rice grew today. It grows where 5 weeds or fewer are left."]
    expect tab.texts(css(".terrace b"))
      == (if index == 0 { [27, 17, 22, 36] } else { [50; 4] }).map(
        weeds => "Stayed at stage 0 of 5, with {weeds} weeds left"
      )
    expect not tab.screen().contains("star") and tab.count(css(".stars")) == 0
  }

  expect not tab.is_visible("Next day")
  tab.click("See the harvest")
  expect title_shown(tab) == "A harvest of 0% ☆☆☆"
}

test "the menu shows a season that's under way, and continuing opens its last evening" {
  tab = open_menu()
  tab.click("Heron Hill")
  tab.click("New season")
  call_home_at_once(tab)
  report = tab.screen()
  tab.click("Menu")
  expect tab.texts(css(".season")) == ["Season: day 1 of 5 done"]
  expect tab.has_text("Heron Hill", "Season: day 1")
  reopen(tab, hill: :heron)
  expect tab.screen() == report
}

test "with 0, 5, 6 and 16 weeds left, two terraces grow, and the next dawn's pictures show it" {
  set_time_limit(2m)
  weeded = after_weeding(none, [0, 5, 6, 16])
  var crop = copy weeded.crop
  crop.rice[crop.rice.size - 1].patch = Patch(standing: 1)
  season = with_crop(weeded, crop)
  tab = open_evening(season)
  expect tab.has_text(css("#growth"), "The rice grew in Shrine Terrace, Banana Terrace. ")
  expect tab.texts(css(".terrace b")) == [
    "Grew to stage 1 of 5",
    "Grew to stage 1 of 5",
    "Stayed at stage 0 of 5, with 6 weeds left",
    "Stayed at stage 0 of 5, with 16 weeds left",
  ]

  terraces = season.hill.hillside().terraces().map(terrace => terrace)
  seedlings = colors_of_a_patch(tab, terraces[0], "before").count(is_leaf)
  tab.click("Next day")
  call_home_at_once(tab)
  for index, terrace in terraces {
    at_dawn = crop_in(terrace, tomorrow(season).crop)
    weeds = [20, 30, 32, 50][index]
    expect tab.texts(css(".terrace p"))[index].contains("0 of {weeds} weeds eaten")
    expect colors_in(tab, terrace, "before", flowers_of(at_dawn)).count(is_purple) == weeds
  }

  expect colors_of_a_patch(tab, terraces[0], "before").count(is_leaf) > seedlings + 15
  last_patch = Crop { rice: [crop.rice[crop.rice.size - 1]] }
  expect colors_in(tab, terraces[3], "before", roots_of(last_patch)).map(is_straw)
    == [true, true, true, false]
}

test "two ducks that are out at dark stop the hatching, and start the next day where they were" {
  set_time_limit(2m)
  season = with_two_out()
  tab = open_evening(season)
  expect tab.is_visible("Counted through the gate: 10 of 12")
  expect tab.is_visible("Sleeping out tonight: 2")
    and tab.texts(css("#out b")) == ["Mochi", "Pearl"]
  expect tab.texts(css("#eggs b")) == ["3 eggs"] and tab.is_disabled("Hatch an egg")

  tab.click("Next day")
  expect reading(tab, "ducks") == "2 out, 10 home"
  for duck in season.flock.out {
    expect temper_by_color(color_over(tab, duck.at.x, duck.at.y, above: -1.0)) == :shy
  }

  dawn = tomorrow(season).crop
  ringed = season.crop.rice.find_where(rice => rice.patch.is_warning()) else panic("no ring")
  expect read_ring(tab, dawn.rice[ringed], dawn) == 0
}

test "when another tab replaces the season, the evening's pictures change with its figures" {
  (idle, weeded) = (after_weeding(none, [27, 17, 22, 36]), after_weeding(none, [0, 5, 6, 16]))
  tab = open_evening(idle)
  for season in [weeded, idle] {
    store(tab, season)
    for terrace in season.hill.hillside().terraces() {
      weeds = crop_in(terrace, season.crop)
      expect colors_in(tab, terrace, "after", flowers_of(weeds)).count(is_purple)
        == weeds_left(terrace, season.crop)
    }
  }
}
