import test_tabs { BrowserTab, becomes_true, css, role, wait }
import ./rules/hills { Hill }
import ./testing/playing {
  call_home_at_once, lead_into_the_rice, open_game, open_menu, point_at, reading,
}
import ./testing/terrace_pictures { colors_in, flowers_of, is_purple, is_straw, roots_of }
import ./testing/twin { Twin, way_round }
import ./rules/crop { Crop }

with test_tabs

// Holds the flock in Long Terrace until dark, so that it's the only terrace that changes.
fn spoil_long_terrace() -> BrowserTab {
  tab = open_game()
  lead_into_the_rice(tab)
  wait(12s)
  tab.click("Call home")
  point_at(tab, 600.0, 660.0)
  wait(31s)
  tab
}

// The numbers in a text, in order.
fn numbers_in(text: Str) -> List<Int> {
  text.replace("%", "").words().list().filter_map(word => word.to_int())
}

test "a day in the pond lists every terrace untouched, and earns no star" {
  set_time_limit(2m)
  tab = open_game()
  wait(105s)
  expect tab.is_visible(role(:img, "0 of 3 stars"))
    and tab.has_text(css("h1"), "The weeds won today")
  expect tab.texts(css(".goals b"))
    == ["0% of the weeds eaten", "100% of the rice standing", "Every duck home"]
  expect tab.texts(css(".stars")) == ["☆☆☆"]
  expect tab.texts(css(".goals small"))[2]
    == "After the first star, getting every duck home earns another."
  expect tab.texts(css(".goals .met b")) == ["100% of the rice standing", "Every duck home"]
  expect tab.is_visible("Counted through the gate: 12 of 12") and tab.count(css("#out")) == 0
  expect tab.texts(css(".terrace h2"))
    == ["Shrine Terrace", "Banana Terrace", "Frog Terrace", "Long Terrace"]
  expect tab.texts(css(".terrace p")) == [
    "0 of 27 weeds eaten, 72 of 72 plants standing, 0 snails caught",
    "0 of 17 weeds eaten, 56 of 56 plants standing, 0 snails caught",
    "0 of 22 weeds eaten, 56 of 56 plants standing, 0 snails caught",
    "0 of 36 weeds eaten, 80 of 80 plants standing, 0 snails caught",
  ]
}

test "the roll call names each duck once, and its figures agree with the terraces'" {
  tab = spoil_long_terrace()
  (home, out) = (tab.texts(css("#home b")), tab.texts(css("#out b")))
  expect Set.of(home + out).size == 12 and home.size + out.size == 12 and out.size > 1
  expect tab.is_visible("Counted through the gate: {home.size} of 12")
  expect tab.is_visible("Still out, to be fetched by lantern: {out.size}")

  rows = tab.texts(css(".terrace p")).map(numbers_in)
  (eaten, standing) = (rows.sum(row => row[0]), rows.sum(row => row[2]))
  expect eaten > 0 and eaten == tab.texts(css(".roll small")).sum(text => numbers_in(text)[0])
  expect tab.texts(css(".goals b")) == [
    "{eaten * 100 / 102}% of the weeds eaten",
    "{standing * 100 / 264}% of the rice standing",
    "{out.size} ducks still out",
  ]
}

test "the pictures of a terrace show the weeds and the flattened rice that its figures give" {
  set_time_limit(2m)
  tab = spoil_long_terrace()
  [eaten, 36, standing, 80, _] =
    numbers_in(tab.texts(css(".terrace p"))[3]) else panic("other figures")
  expect eaten > 0 and standing < 80

  hillside = Hill.steps.hillside()
  terrace = hillside.plots[3]
  sown = crop_in(terrace, Crop(hillside))
  expect colors_in(tab, terrace, "before", flowers_of(sown)).count(is_purple) == 36
  expect colors_in(tab, terrace, "after", flowers_of(sown)).count(is_purple) == 36 - eaten
  expect colors_in(tab, terrace, "before", roots_of(sown)).count(is_straw) == 0
  expect colors_in(tab, terrace, "after", roots_of(sown)).count(is_straw) == 80 - standing
}

test "every weed that's sown can be seen, even among the snails" {
  set_time_limit(2m)
  hill = each(Hill.steps, Hill.heron, Hill.clouds)
  tab = open_menu()
  tab.click(hill.title)
  tab.click("Open the gate")
  tab.click("Call home")
  wait(3s)
  for terrace in hill.hillside().terraces() {
    flowers = flowers_of(crop_in(terrace, Crop(hill.hillside())))
    shown = colors_in(tab, terrace, "before", flowers).count(is_purple)
    expect (terrace.name, shown) == (terrace.name, flowers.size)
  }
}

// Lets the flock linger on every terrace, and then gets only some of it home.
fn spoil_every_terrace(hill: Hill) -> Twin {
  var twin = Twin(hill)
  twin.play_for(8)
  for index in way_round(hill) {
    terrace = hill.hillside().plots[index]
    twin.lead_to(terrace.water().at(0.5, 0.5))
    twin.play_until(day => crop_in(terrace, day.crop).rice.any(rice => rice.patch.standing < 4))
  }

  twin.call_home()
  twin.play_for(22)
  twin.lead_to(hill.hillside().gate())
  twin.play_until(day => day.phase() == :night)
  twin
}

test "the report has the very ducks that came home, and every terrace as it was and as it is" {
  set_time_limit(4m)
  var twin = spoil_every_terrace(each(Hill.steps, Hill.clouds))
  (tab, day) = (twin.look(), twin.day)
  expect not day.flock.home.is_empty() and not day.flock.out.is_empty()
  for (id, ducks) in [("home", day.flock.home), ("out", day.flock.out)] {
    expect tab.texts(css("#{id} b")) == ducks.map(duck => "{duck.name()}")
    expect tab.texts(css("#{id} small")).map(text => numbers_in(text)[0])
      == ducks.map(duck => duck.weeds_eaten)
  }

  rows = tab.texts(css(".terrace p")).map(numbers_in)
  expect tab.texts(css(".terrace h2")) == day.hillside.terraces().map(terrace => terrace.name)
  for index, terrace in day.hillside.terraces() {
    crop = crop_in(terrace, day.crop)
    eaten = crop.weeds.count(weed => weed.eaten_at is not none)
    standing = crop.rice.sum(rice => Int(rice.patch.standing))
    expect rows[index] == [eaten, crop.weeds.size, standing, crop.rice.size * 4, crop.beds[0].eaten]

    // The snails' bed is painted over the roots of the rice there.
    bed = crop.beds[0].spot.vector()
    shown = Crop { ..crop, rice: crop.rice.filter(rice => not rice.at.is_within(40.0, bed)) }

    growing = shown.weeds.map(weed => weed.eaten_at is none)
    flattened =
      shown.rice.flat_map(rice => List.filled_by(4, plant => plant < 4 - rice.patch.standing))
    expect colors_in(tab, terrace, "before", flowers_of(shown)).all(is_purple)
    expect colors_in(tab, terrace, "after", flowers_of(shown)).map(is_purple) == growing
    expect not colors_in(tab, terrace, "before", roots_of(shown)).any(is_straw)
    expect colors_in(tab, terrace, "after", roots_of(shown)).map(is_straw) == flattened
  }
}

test "the report leads to a fresh day, to the next hillside or to the menu" {
  tab = spoil_long_terrace()
  tab.press("space")
  tab.click("Play again")
  expect tab.texts(css(".hud dd")) == ["1:30", "0%", "100%", "0 out, 12 home"]
  tab.click("Call home")
  wait(3s)
  tab.click("Next hillside")
  expect reading(tab, "clock") == "2:00" and reading(tab, "ducks") == "0 out, 18 home"
  tab.click("Call home")
  wait(3s)
  expect tab.count(css(".terrace canvas")) == 12
  tab.click("Menu")
  expect tab.attribute("Heron Hill", "aria-pressed") == "true"
}

test "Space that's still held at nightfall doesn't scroll past the stars, but a new press does" {
  tab = open_game()
  tab.key_down("space")
  tab.click("Call home")
  wait(3s)
  tab.key_repeat("space")
  tab.key_up("space")
  expect not becomes_true(2s, () => tab.bounding_box(css("h1")).y < 0.0)

  tab.key_down("space")
  tab.key_repeat("space")
  tab.key_up("space")
  expect becomes_true(2s, () => tab.bounding_box(css("h1")).y < 0.0)
}

test "the report offers the next hillside, unless it's on the last" {
  set_time_limit(2m)
  tab = open_menu()
  tab.click("Heron Hill")
  tab.click("Open the gate")
  call_home_at_once(tab)
  expect tab.texts(css("button")) == ["Menu", "Play again", "Next hillside"]
  tab.click("Next hillside")
  expect reading(tab, "clock") == "2:30" and reading(tab, "ducks") == "0 out, 24 home"
  call_home_at_once(tab)
  expect tab.has_text(css("header"), "The Cloud Stairs")
  expect tab.texts(css("button")) == ["Menu", "Play again"]
}
