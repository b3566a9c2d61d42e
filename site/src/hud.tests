import test_tabs { BrowserTab, becomes_true, css, role, wait }
import ./rules/day { Day }
import ./testing/playing {
  advice_shown, lead_into_the_rice, open_game, open_menu, point_at, reading,
}
import ./testing/shots { color_over }

with test_tabs

test "the bar starts full of rice, counts down, and follows the ducks out" {
  tab = open_game()
  expect tab.texts(css(".hud dd")) == ["1:30", "0%", "100%", "0 out, 12 home"]
  wait(25500ms)
  expect tab.texts(css(".hud dd")) == ["1:05", "0%", "100%", "12 out, 0 home"]
}

test "a browser that stalls for a second a frame slows the day, and so can't skip a warning" {
  tab = open_game()
  tab.set_frame_rate(1)
  wait(10s)
  expect reading(tab, "clock") == "1:28"
}

test "the ducks at home and out total twelve in every frame, going out and coming back" {
  tab = open_game()
  totals = List.filled_by(13, home => "{12 - home} out, {home} home")
  always(
    () => totals.has(reading(tab, "ducks")),
    () => {
      wait(8s)
      tab.click("Call home")
      expect tab.is_visible("Dark in") and tab.is_disabled("Call home")
      expect advice_shown(tab) == "Sunset. Lead 12 ducks back to the lantern."
      expect becomes_true(10s, () => reading(tab, "ducks") == "0 out, 12 home")
    },
  )
}

// Whether the badge at the top of a warning ring is painted on any patch near the flag.
fn shows_a_ring(tab: BrowserTab) -> Bool {
  near = Day(:steps).crop.rice.filter(rice => rice.at.x < 700.0 and rice.at.y > 580.0)
  near.any(rice => {
    badge = color_over(tab, rice.at.x, rice.at.y, above: 40.0)
    badge.r == 255 and (badge.g, badge.b) is (196, 0) | (48, 32)
  })
}

test "a ring is on the screen for the two seconds before any rice falls" {
  set_time_limit(2m)
  tab = open_game()
  lead_into_the_rice(tab)
  expect not shows_a_ring(tab)

  var frames_warned = 0
  for _ in 0..100 {
    if reading(tab, "rice") != "100%" { break }
    frames_warned = if shows_a_ring(tab) { frames_warned + 1 } else { 0 }
    wait(250ms)
  }

  expect reading(tab, "rice") == "99%" and frames_warned >= 8
  expect advice_shown(tab) == "Crowding in Long Terrace! Move them on, or flap the flag."
}

test "holding the button or Space flaps the flag, which breaks up a crowd in time" {
  set_time_limit(2m)
  tab = open_game()
  lead_into_the_rice(tab)
  wait(7s)
  expect becomes_true(10s, () => advice_shown(tab).starts_with("Crowding"))
  uses_button = each(true, false)
  if uses_button { tab.pointer_down() } else { tab.key_down("space") }
  rice_before = reading(tab, "rice")
  wait(3s)
  expect reading(tab, "rice") == rice_before and not advice_shown(tab).starts_with("Crowding")

  if uses_button { tab.pointer_up() } else { tab.key_up("space") }
  expect becomes_true(20s, () => reading(tab, "rice") != rice_before)
}

test "the sound is muted by its button or by M, and stays so after a reload" {
  tab = open_game()
  tab.click("Mute")
  tab.reload()
  tab.click("Open the gate")
  expect tab.attribute("Mute", "aria-pressed") == "true"
  tab.press("m")
  expect tab.attribute("Mute", "aria-pressed") == "false"
}

fn percent_filled(tab: BrowserTab, id: Str) -> Text {
  share = tab.bounding_box(css("#{id} .level")).width / tab.bounding_box(css("#{id} .gauge")).width
  "{(share * 100.0).to_fixed(0)}%"
}

test "the gauges are filled to their figures, which are the ones that the report gives" {
  set_time_limit(2m)
  tab = open_game()
  lead_into_the_rice(tab)
  wait(12s)
  point_at(tab, 330.0, 660.0)
  wait(20s)
  (weeds, rice) = (reading(tab, "weeds"), reading(tab, "rice"))
  expect weeds != "0%" and rice != "100%"
  expect percent_filled(tab, "weeds") == weeds and percent_filled(tab, "rice") == rice

  tab.press("h")
  var last = (weeds, rice)
  while tab.count(css(".hud")) == 1 {
    last = (reading(tab, "weeds"), reading(tab, "rice"))
    wait(250ms)
  }

  expect tab.texts(css(".goals b"))[..2]
    == ["{last.0} of the weeds eaten", "{last.1} of the rice standing"]
}

test "resting the pointer on a button shows its key" {
  tab = open_game()
  tab.hover("Call home")
  wait(1s)
  expect tab.has_text(role(:tooltip), "Bring on the sunset") and tab.has_text(role(:tooltip), "H")
}

test "the advice goes from the controls to the weeds, and at dusk counts the ducks in" {
  set_time_limit(2m)
  (start, about_weeds) = each(
    ("Open the gate", "Lead them over the purple weeds, and keep them moving."),
    ("New season", "A terrace grows tonight if it has 5 weeds or fewer."),
  )

  tab = open_menu(frame_rate: 10)
  tab.click(start)
  wait(9s)
  expect advice_shown(tab) == "Walk the banks, and lead the flock out of the pond with the flag."
  wait(2s)
  expect advice_shown(tab) == about_weeds

  tab.press("h")
  var given = List<Text>()
  while tab.count(css(".hud")) == 1 {
    advice = advice_shown(tab)
    if given.last() != advice { given.push(advice) }
    wait(100ms)
  }

  expect given[given.size - 2..] == ["Sunset. Lead 1 duck back to the lantern.", "That’s everyone."]
}
