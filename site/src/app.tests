import test_tabs { BoundingBox, BrowserTab, css, open_tab, wait }
import ./art/camera { Camera, bend }
import ./playing { advice_shown, open_game, open_menu }
import ./rules/day { Day }
import ./rules/hills { Hill }

with test_tabs

test "the canvas follows the window's size" {
  tab = open_tab("/")
  tab.resize(900, 500, pixel_ratio: 2.0)
  wait(100ms)
  expect tab.attribute(css("#stage"), "width") == "1800"
  expect tab.attribute(css("#stage"), "height") == "1000"
}

fn is_bar_clear_of_rings(tab: BrowserTab, width: Int, height: Int) -> Bool {
  view = Camera(width, height, 1.0).view()
  patches = Hill.all.flat_map(hill => Day(hill).crop.rice)
  highest_patch = patches.map(rice => bend(rice.at).y).min() else panic("no rice")
  highest_ring = (highest_patch - 42.0 - view.top) * F64(height) / view.height()
  bar = tab.bounding_box(css(".hud"))
  bar.y + bar.height < highest_ring
}

// Where a ring can appear in a window of this size, on any hillside.
fn ring_boxes(width: Int, height: Int) -> List<BoundingBox> {
  view = Camera(width, height, 1.0).view()
  zoom = F64(height) / view.height()
  Hill.all.flat_map(hill => Day(hill).crop.rice).map(rice => {
    middle = (bend(rice.at) - view.at(0.0, 0.0)) * zoom
    (x, y) = (middle.x - 36.0 * zoom, middle.y - 42.0 * zoom)
    BoundingBox { x, y, width: 72.0 * zoom, height: 78.0 * zoom }
  })
}

fn covers_a_ring(tab: BrowserTab, target: Str, width: Int, height: Int) -> Bool {
  if tab.count(target) == 0 { return false }
  rings = ring_boxes(width, height)
  tab.bounding_boxes(target).any(box => rings.any(ring => ring.overlaps(box)))
}

test "the bar is clear of the rings on a laptop that's zoomed to 400%" {
  tab = open_game()
  tab.resize(320, 200)
  expect not covers_a_ring(tab, css(".hud"), 320, 200)
}

test "on a phone that has no room to save anything, no notice covers the rings" {
  tab = open_game(has_touch: true)
  tab.resize(844, 390)
  tab.set_storage_full(true)
  tab.click("Mute")
  wait(5s)
  expect tab.attribute("Mute", "aria-pressed") == "true"
  expect not covers_a_ring(tab, css("#notices *"), 844, 390)
}

// These sizes are on each side of the style sheet's limits. The first advice is the longest.
test "the bar is clear of the rings in narrow and short windows too" {
  set_time_limit(2m)
  tab = open_menu(has_touch: each(true, false))
  tab.click("The Cloud Stairs")
  tab.click("Open the gate")
  for width in [320, 400, 480, 540, 541, 801, 860, 861] {
    for height in [220, 260, 261, 320, 420, 421, 520, 521] {
      if width < 400 and height < 421 { continue }
      tab.resize(width, height)
      expect (width, height, is_bar_clear_of_rings(tab, width, height)) == (width, height, true)
      expect not tab.overflows_horizontally(css(".hud"))
    }
  }

  expect advice_shown(tab).starts_with("Walk the banks")
}

test "on a phone or a laptop, everything fits, and the bar can't cover a warning" {
  set_time_limit(2m)
  (width, height) = each((360, 640), (390, 844), (667, 375), (844, 390), (1024, 540), (1366, 620))
  tab = open_menu(has_touch: width < 1000)
  tab.resize(width, height)
  tab.click("The Cloud Stairs")
  start = tab.bounding_box("Open the gate")
  expect start.y + start.height <= F64(height) and not tab.overflows_horizontally(css(".menu"))

  tab.click("Open the gate")
  expect is_bar_clear_of_rings(tab, width, height) and not tab.overflows_horizontally(css(".hud"))

  tab.click("Call home")
  wait(3s)
  expect tab.is_visible("Play again") and not tab.overflows_horizontally(css(".evening"))
}

test "random clicks and keys never break the page" {
  set_time_limit(2m)
  tab = open_menu()
  tab.run_random_steps(40)
}
