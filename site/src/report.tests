import test_tabs { BrowserTab, TestColor, css, role, wait }
import ./art/camera { bend }
import ./art/plants { plant_places }
import ./art/snapshots { view_of }
import ./playing { lead_into_the_rice, open_game, point_at, reading }
import ./rules/hills { Hill }
import ./rules/vector { Vector }

with test_tabs

// Holds the flock in Long Terrace until dark, so that it's the only terrace that changes.
fn spoil_long_terrace() -> BrowserTab {
  tab = open_game()
  lead_into_the_rice(tab)
  wait(12s)
  tab.click("Call home")
  point_at(tab, 600.0, 660.0)
  wait(31s)
  tab
}

// The numbers in a text, in order.
fn numbers_in(text: Str) -> List<Int> {
  text.replace("%", "").words().list().filter_map(word => word.to_int())
}

test "a day in the pond lists every terrace untouched, and earns no star" {
  set_time_limit(2m)
  tab = open_game()
  wait(105s)
  expect tab.is_visible(role(:img, "0 of 3 stars"))
    and tab.has_text(css("h1"), "The weeds won today")
  expect tab.texts(css(".goals b"))
    == ["0% of the weeds eaten", "100% of the rice standing", "Every duck home"]
  expect tab.texts(css(".goals .met b")) == ["100% of the rice standing", "Every duck home"]
  expect tab.is_visible("Counted through the gate: 12 of 12") and tab.count(css("#out")) == 0
  expect tab.texts(css(".terrace h2"))
    == ["Shrine Terrace", "Banana Terrace", "Frog Terrace", "Long Terrace"]
  expect tab.texts(css(".terrace p")) == [
    "0 of 27 weeds eaten, 72 of 72 plants standing, 0 snails caught",
    "0 of 17 weeds eaten, 56 of 56 plants standing, 0 snails caught",
    "0 of 22 weeds eaten, 56 of 56 plants standing, 0 snails caught",
    "0 of 36 weeds eaten, 80 of 80 plants standing, 0 snails caught",
  ]
}

test "the roll call names each duck once, and its figures agree with the terraces'" {
  tab = spoil_long_terrace()
  (home, out) = (tab.texts(css("#home b")), tab.texts(css("#out b")))
  expect Set.of(home + out).size == 12 and home.size + out.size == 12 and out.size > 1
  expect tab.is_visible("Counted through the gate: {home.size} of 12")
  expect tab.is_visible("Still out, to be fetched by lantern: {out.size}")

  rows = tab.texts(css(".terrace p")).map(numbers_in)
  (eaten, standing) = (rows.sum(row => row[0]), rows.sum(row => row[2]))
  expect eaten > 0 and eaten == tab.texts(css(".roll small")).sum(text => numbers_in(text)[0])
  expect tab.texts(css(".goals b")) == [
    "{eaten * 100 / 102}% of the weeds eaten",
    "{standing * 100 / 264}% of the rice standing",
    "{out.size} ducks still out",
  ]
}

// How many of these places in a picture of Long Terrace have a color that's wanted.
fn count_in(
  tab: BrowserTab,
  label: Str,
  places: [Vector],
  is_wanted: fn(TestColor) -> Bool,
) -> Int {
  view = view_of(Hill.steps.hillside().plots[3])
  zoom = tab.bounding_box(role(:img, label)).width / view.width()
  places.count(place => {
    point = (bend(place) - view.at(0.0, 0.0)) * zoom
    is_wanted(tab.color_at(role(:img, label), point.x, point.y))
  })
}

fn is_purple(color: TestColor) -> Bool { color.b > color.g + 15 and color.r > color.g }

// This is the mud and straw of a flattened plant, and not a snail's orange or cream.
fn is_straw(color: TestColor) -> Bool { 20 <= color.r - color.g <= 30 and 60 <= color.b <= 110 }

test "the pictures of a terrace show the weeds and the flattened rice that its figures give" {
  set_time_limit(2m)
  tab = spoil_long_terrace()
  [eaten, 36, standing, 80, _] =
    numbers_in(tab.texts(css(".terrace p"))[3]) else panic("other figures")
  expect eaten > 0 and standing < 80

  hillside = Hill.steps.hillside()
  sown = crop_in(hillside.plots[3], Crop(hillside))
  flowers = sown.weeds.map(weed => weed.at - Vector { y: 1.0 })
  roots = sown.rice.flat_map(plant_places).map(place => place + Vector { x: -7.0, y: 3.0 })
  expect count_in(tab, "Long Terrace before", flowers, is_purple) == 36
  expect count_in(tab, "Long Terrace after", flowers, is_purple) == 36 - eaten
  expect count_in(tab, "Long Terrace before", roots, is_straw) == 0
  expect count_in(tab, "Long Terrace after", roots, is_straw) == 80 - standing
}

test "the report leads to a fresh day, to the next hillside or to the menu" {
  tab = spoil_long_terrace()
  tab.press("space")
  tab.click("Play again")
  expect tab.texts(css(".hud dd")) == ["1:30", "0%", "100%", "0 out, 12 home"]
  tab.click("Call home")
  wait(3s)
  tab.click("Next hillside")
  expect reading(tab, "clock") == "2:00" and reading(tab, "ducks") == "0 out, 18 home"
  tab.click("Call home")
  wait(3s)
  expect tab.count(css(".terrace canvas")) == 12
  tab.click("Menu")
  expect tab.attribute("Heron Hill", "aria-pressed") == "true"
}
