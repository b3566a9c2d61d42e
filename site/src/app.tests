import test_tabs { css, open_tab, wait }
import ./art/camera { Camera, bend }
import ./playing { open_menu }
import ./rules/day { Day }

with test_tabs

test "the canvas follows the window's size" {
  tab = open_tab("/")
  tab.resize(900, 500, pixel_ratio: 2.0)
  wait(100ms)
  expect tab.attribute(css("#stage"), "width") == "1800"
  expect tab.attribute(css("#stage"), "height") == "1000"
}

test "on a phone or a laptop, everything fits, and the bar can't cover a warning" {
  set_time_limit(2m)
  (width, height) = each((360, 640), (390, 844), (667, 375), (844, 390), (1024, 540), (1366, 620))
  tab = open_menu(has_touch: width < 1000)
  tab.resize(width, height)
  tab.click("The Cloud Stairs")
  start = tab.bounding_box("Open the gate")
  expect start.y + start.height <= F64(height) and not tab.overflows_horizontally(css(".menu"))

  tab.click("Open the gate")
  view = Camera(width, height, 1.0).view()
  highest_patch = Day(:clouds).crop.rice.map(rice => bend(rice.at).y).min() else panic("no rice")
  highest_ring = (highest_patch - 42.0 - view.top) * F64(height) / view.height()
  bar = tab.bounding_box(css(".hud"))
  expect bar.y + bar.height < highest_ring and not tab.overflows_horizontally(css(".hud"))

  tab.click("Call home")
  wait(3s)
  expect tab.is_visible("Play again") and not tab.overflows_horizontally(css(".evening"))
}

test "random clicks and keys never break the page" {
  set_time_limit(2m)
  tab = open_menu()
  tab.run_random_steps(40)
}
