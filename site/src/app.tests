import test_tabs { css, open_tab, wait }

with test_tabs

test "the canvas follows the window's size" {
  tab = open_tab("/")
  tab.resize(900, 500, pixel_ratio: 2.0)
  wait(100ms)
  expect tab.attribute(css("#stage"), "width") == "1800"
  expect tab.attribute(css("#stage"), "height") == "1000"
}
