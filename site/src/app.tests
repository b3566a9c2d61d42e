import test_tabs { BoundingBox, BrowserTab, css, open_tab, role, wait }
import ./art/camera { Camera, bend }
import ./rules/day { Day }
import ./rules/hills { Hill }
import ./rules/vector { Vector }
import ./testing/playing {
  advice_shown, idle_through_a_day, open_game, open_menu, point_at, reading, store, title_shown,
}
import ./testing/samples { idle_evening }

with test_tabs

test "the canvas follows the window's size" {
  tab = open_tab("/")
  tab.resize(900, 500, pixel_ratio: 2.0)
  wait(100ms)
  expect tab.attribute(css("#playfield"), "width") == "1800"
  expect tab.attribute(css("#playfield"), "height") == "1000"
}

// Where a ring can appear in a window of this size, on any hillside. In a close view, that's all
// the way across.
fn ring_boxes(width: Int, height: Int) -> List<BoundingBox> {
  camera = Camera(width, height, 1.0).in_play(0.0)
  view = camera.view()
  zoom = F64(height) / view.height()
  Hill.all.flat_map(hill => Day(hill).crop.rice).map(rice => {
    middle = (bend(rice.at) - view.at(0.0, 0.0)) * zoom
    (x, y) = (middle.x - 36.0 * zoom, middle.y - 42.0 * zoom)
    box = BoundingBox { x, y, width: 72.0 * zoom, height: 78.0 * zoom }
    if camera.slide is none { box } else { BoundingBox { ..box, x: 0.0, width: F64(width) } }
  })
}

fn covers_a_ring(tab: BrowserTab, target: Str, width: Int, height: Int) -> Bool {
  if tab.count(target) == 0 { return false }
  rings = ring_boxes(width, height)
  tab.bounding_boxes(target).any(box => rings.any(ring => ring.overlaps(box)))
}

test "the bar is clear of the rings on a laptop that's zoomed to 400%" {
  tab = open_game()
  tab.resize(320, 200)
  expect not covers_a_ring(tab, css(".hud"), 320, 200)
}

test "on a phone that has no room to save anything, no notice covers the rings" {
  tab = open_game(has_touch: true)
  tab.resize(844, 390)
  tab.set_storage_full(true)
  tab.click("Mute")
  wait(5s)
  expect tab.attribute("Mute", "aria-pressed") == "true"
  expect not covers_a_ring(tab, css("#notices *"), 844, 390)
}

// Whatever the page or Stet draws over the canvas. A tooltip's backdrop can't be seen.
const everything = css("body *:not(main, #playfield, .floating-backdrop)")

// These sizes are on each side of the style sheet's limits. The first advice is the longest.
test "in any window, nothing is over a ring, even with a tooltip up and no room to save" {
  set_time_limit(4m)
  (has_touch, start) = (each(false, true), each("Open the gate", "New season"))
  tab = open_menu(has_touch: has_touch)
  tab.set_storage_full(true)
  tab.click("The Cloud Stairs")
  tab.click(start)
  tab.click("Mute")
  for height in [521, 520, 421, 420, 320, 289, 288, 261, 260, 220, 200, 120] {
    // Each tooltip takes a moment of the day, so start again before the advice changes.
    tab.press("p")
    tab.click("Start over")
    for width in [861, 860, 801, 541, 540, 480, 400, 320, 240, 160] {
      tab.resize(width, height)
      if not has_touch {
        tab.hover("Pause")
        tab.hover("Call home")
        wait(350ms)
        if height > 288 { expect tab.has_text(role(:tooltip), "Bring on the sunset") }
      }

      expect (width, height, covers_a_ring(tab, everything, width, height))
        == (width, height, false)
      expect not tab.overflows_horizontally(css(".hud"))
    }

    expect advice_shown(tab).starts_with("Walk the banks")
  }
}

// A close view has the least sky in the shortest window that gets one.
test "in a window that's only just upright, nothing is over a ring in the closer view" {
  set_time_limit(4m)
  (has_touch, start) = (each(false, true), each("Open the gate", "New season"))
  tab = open_menu(has_touch: has_touch)
  tab.click("The Cloud Stairs")
  tab.click(start)
  for (width, height) in [
    (600, 800), (541, 722), (540, 720), (420, 560), (390, 520), (360, 480), (320, 427), (315, 421),
    (315, 420), (240, 320), (216, 289), (216, 288), (160, 214),
  ] {
    tab.resize(width, height)
    if not has_touch {
      tab.hover("Pause")
      tab.hover("Call home")
      wait(350ms)
      if height > 288 { expect tab.has_text(role(:tooltip), "Bring on the sunset") }
    }

    expect (width, covers_a_ring(tab, everything, width, height)) == (width, false)
  }

  expect advice_shown(tab).starts_with("Walk the banks")
}

test "on a phone or a laptop, everything fits, and the bar can't cover a warning" {
  set_time_limit(2m)
  (width, height) = each((360, 640), (390, 844), (667, 375), (844, 390), (1024, 540), (1366, 620))
  tab = open_menu(has_touch: width < 1000)
  tab.resize(width, height)
  tab.click("The Cloud Stairs")
  start = tab.bounding_box("Open the gate")
  expect start.y + start.height <= F64(height) and not tab.overflows_horizontally(css(".menu"))

  tab.click("Open the gate")
  expect not covers_a_ring(tab, everything, width, height)
  expect not tab.overflows_horizontally(css(".hud"))

  tab.click("Call home")
  wait(3s)
  expect tab.is_visible("Play again") and not tab.overflows_horizontally(css(".evening"))
}

test "on a phone or a laptop, a menu that's full of saves fits, and so do a season's reports" {
  set_time_limit(2m)
  (width, height) = each((320, 568), (360, 640), (667, 375), (1366, 620), (1280, 800))
  tab = open_menu(has_touch: width < 1000)
  tab.resize(width, height)
  tab.store(:local, "harvests", `{"by_hill":{"steps":100,"heron":100,"clouds":100}}`)
  for hill in Hill.all { store(tab, idle_evening(snails: 40, hill: hill)) }
  tab.reload()
  for button in ["Open the gate", "Continue", "New season"] {
    box = tab.bounding_box(button)
    expect box.y + box.height <= F64(height) and not tab.overflows_horizontally(button)
  }

  expect not tab.overflows_horizontally(css(".menu"))
  tab.click("Continue")
  tab.click("Hatch an egg")
  expect not tab.overflows_horizontally(css(".evening"))
  for _ in 0..4 { idle_through_a_day(tab) }
  tab.click("See the harvest")
  expect not tab.overflows_horizontally(css(".evening"))
}

test "random clicks and keys never break the page" {
  set_time_limit(2m)
  tab = open_menu()
  tab.run_random_steps(40)
}

test "the README's first day goes as it says, at a brisk pace or a slow one" {
  set_time_limit(2m)
  steps = each(12, 20)
  tab = open_game()
  (pond, weeds) = (Vector { x: 380.0, y: 660.0 }, Vector { x: 530.0, y: 510.0 })
  point_at(tab, pond.x, pond.y)
  wait(10s)
  expect reading(tab, "ducks") == "12 out, 0 home"
  for (from, to) in [(pond, weeds), (weeds, pond)] {
    for step in 1..=steps {
      place = from + (to - from) * (F64(step) / F64(steps))
      point_at(tab, place.x, place.y)
      wait(250ms)
    }
  }

  expect reading(tab, "weeds") != "0%"
  tab.press("h")
  wait(31s)
  expect tab.is_visible("Counted through the gate: 12 of 12")
  expect title_shown(tab) == "The weeds won today ☆☆☆"
}
