import test_tabs { BrowserTab, TestColor, css, role, wait }
import ./rules/vector { Vector }
import ./testing/playing { canvas, hold, open_game, open_menu, point_at, reading }
import ./testing/shots { color_over, keeper_is_at }

with test_tabs

fn stars_shown(tab: BrowserTab) -> List<Int> {
  List.filled_by(3, index => tab.count(css(".hills button:nth-child({index + 1}) .name .earned")))
}

test "the menu offers three hillsides, and starts the one that's chosen" {
  tab = open_menu()
  expect tab.texts(css(".hills small"))
    == ["12 ducks, 4 terraces", "18 ducks, 6 terraces", "24 ducks, 9 terraces"]
  expect stars_shown(tab) == [0, 0, 0]
  tab.click("The Cloud Stairs")
  wait(2s)
  tab.click("Open the gate")
  expect tab.texts(css(".hud dd")) == ["2:30", "0%", "100%", "0 out, 24 home"]
}

test "the menu shows a weed and a snail, and says what each means" {
  tab = open_menu()
  flower = tab.color_at(role(:img, "A weed"), 17.0, 17.0)
  shell = tab.color_at(role(:img, "A snail"), 17.0, 15.0)
  expect flower.b > flower.g + 50 and flower.r > flower.g and shell.r > shell.g + 50
  expect tab.has_text(css(".note:has([aria-label='A weed'])"), "Weeds choke the rice")
  expect tab.has_text(css(".note:has([aria-label='A snail'])"), "Ducks sneak back to snails")
  expect tab.has_text(css(".note:has([aria-label='A snail'])"), "In a season, 20 earn an egg.")
}

test "the day behind the menu starts over when it ends, and wins the player nothing" {
  set_time_limit(2m)
  tab = open_menu()
  tab.resize(400, 700)
  wait(125s)
  expect tab.is_visible("Open the gate") and stars_shown(tab) == [0, 0, 0]
}

test "for someone who prefers less motion, the day behind the menu stands still" {
  tab = open_menu(has_less_motion: true)
  before = tab.name_of(canvas)
  always(() => tab.name_of(canvas) == before, () => wait(30s))
  tab.click("Open the gate")
  wait(1500ms)
  expect reading(tab, "clock") == "1:29"
}

// The still day behind the menu is twelve seconds old.
test "the menu's still day is painted, however old the day that was left for it" {
  tab = open_game(has_less_motion: true)
  hold(tab, "down", each(11750ms, 12s, 12250ms))
  expect keeper_is_at(tab, 500, 720)
  tab.press("p")
  tab.click("Menu")
  wait(1s)
  expect not keeper_is_at(tab, 500, 720)
}

// The colors along a line through the flag, and on toward the pointer.
fn colors_past_the_flag(tab: BrowserTab) -> List<TestColor> {
  List.filled_by(60, step => color_over(tab, 690.0 + F64(step) * 2.0, 580.0))
}

test "on every screen where the day stands still, the picture is what a fresh painting gives" {
  set_time_limit(2m)
  tab = open_game(has_less_motion: true)
  point_at(tab, 1100.0, 580.0)
  wait(12s)
  buttons = each("Pause", "Pause, Menu", "Pause, Menu, Heron Hill", "Call home")
  for button in buttons.split_text(", ") { tab.click(button) }
  wait(31s)
  shown = colors_past_the_flag(tab)
  for width in [640, 1280] {
    tab.resize(width, 800)
    wait(250ms)
  }

  expect shown == colors_past_the_flag(tab)
}

// Walks each row of terraces at an even pace, with the flag alongside, and comes back to the pond.
fn sweep_the_terraces(tab: BrowserTab) {
  var aim = Vector { x: 450.0, y: 660.0 }
  point_at(tab, aim.x, aim.y)
  wait(4s)

  // Each leg has the key to hold, where the flag ends up, and how many seconds it takes.
  legs = [
    ("d", 980.0, 665.0, 13),
    ("d", 1050.0, 520.0, 4),
    ("a", 380.0, 520.0, 17),
    ("w", 520.0, 380.0, 4),
    ("d", 940.0, 380.0, 11),
    ("a", 720.0, 520.0, 3),
    ("s", 620.0, 620.0, 3),
    ("a", 400.0, 660.0, 6),
  ]

  for (key, x, y, seconds) in legs {
    stride = (Vector { x, y } - aim) / F64(seconds)
    for _ in 0..seconds {
      aim += stride
      point_at(tab, aim.x, aim.y)
      hold(tab, key, 250ms)
      wait(750ms)
    }
  }
}

test "a good day's stars are in the report, and still in the menu after a reload" {
  set_time_limit(4m)
  tab = open_game()
  sweep_the_terraces(tab)
  (weeds, rice) = (reading(tab, "weeds"), reading(tab, "rice"))
  wait(40s)
  expect tab.texts(css(".goals b"))
    == ["{weeds} of the weeds eaten", "{rice} of the rice standing", "Every duck home"]
  expect tab.is_visible(role(:img, "3 of 3 stars")) and tab.is_visible("Your best day here")
  expect not tab.has_text(css("body"), "save")

  tab.click("Play again")
  tab.click("Call home")
  wait(3s)
  expect tab.is_visible(role(:img, "0 of 3 stars")) and not tab.is_visible("Your best day here")
  tab.reload()
  expect stars_shown(tab) == [3, 0, 0]
  expect tab.texts(css(".best")) == ["{weeds} weeded, {rice} standing"]
}

test "stars that can't be saved are kept for the visit, and only the report says so" {
  set_time_limit(4m)
  tab = open_game()
  tab.set_storage_full(true)
  sweep_the_terraces(tab)
  wait(40s)
  expect tab.texts(role(:alert))
    == ["This browser couldn’t save your stars. They’ll last until you leave."]

  tab.click("Play again")
  expect not tab.has_text(css("body"), "save")
  tab.click("Call home")
  wait(3s)
  tab.click("Menu")
  expect stars_shown(tab) == [3, 0, 0]
}

test "saved scores that can't be read are passed over" {
  tab = open_menu()
  tab.store(
    :local,
    "bests",
    `{"by_hill":{"heron":{"weeds_percent":90,"rice_percent":80,"ducks_out":0}}}`,
  )
  expect stars_shown(tab) == [0, 2, 0] and tab.texts(css(".stars")) == ["☆☆☆", "★★☆", "☆☆☆"]
  tab.store(:local, "bests", `{"by_hill":{"heron":{"weeds_percent":900}}}`)
  tab.reload()
  expect stars_shown(tab) == [0, 0, 0]
}

test "the scenery is that of the chosen hillside" {
  tab = open_menu()
  grass = color_over(tab, 1180.0, 690.0)
  tab.click("The Cloud Stairs")
  wait(250ms)
  bank = color_over(tab, 1180.0, 690.0)
  expect grass.g > grass.r + 20 and bank.r > 200 and bank.r > bank.g
}
