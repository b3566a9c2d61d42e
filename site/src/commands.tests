import test_tabs { BrowserTab, css, wait }
import ./testing/playing { open_game }

with test_tabs

// Which screen is up, and where its heading has been scrolled to.
fn screen_of(tab: BrowserTab) -> (Int, List<Text>, List<F64>) {
  headings = css("h1, dialog h2")
  tops = if tab.count(headings) == 0 { [] } else { tab.bounding_boxes(headings).map(box => box.y) }
  (tab.count(css(".hud")), tab.texts(headings), tops)
}

// Holds a key while `leave` changes the screen, and for a while afterward.
fn expect_no_effect_of_holding(tab: BrowserTab, key: Str, leave: fn()) {
  before = screen_of(tab)
  tab.key_down(key)
  leave()
  after = screen_of(tab)
  expect after != before
  for _ in 0..2 {
    tab.key_repeat(key)
    wait(250ms)
    expect screen_of(tab) == after
  }

  tab.key_up(key)
  expect screen_of(tab) == after
}

test "a key that's held down in play does nothing on the screen that comes next" {
  set_time_limit(2m)
  tab = open_game()
  tab.resize(568, 270)
  key = each("space", "enter", "down", "up")
  ending = each("Pause", "Call home")
  expect_no_effect_of_holding(tab, key, () => {
    tab.click(ending)
    wait(3s)
  })
}

test "a key that changes the screen does so only once, however long it's held" {
  set_time_limit(2m)
  tab = open_game()
  (button, key) = each(
    ("Pause", "escape"),
    ("Pause", "p"),
    ("Pause", "enter"),
    ("Carry on", "escape"),
    ("Carry on", "p"),
    ("Carry on", "enter"),
    ("Menu", "enter"),
  )

  if button != "Pause" { tab.press_in("Pause", "enter") }
  if key == "enter" { tab.focus(button) }
  expect_no_effect_of_holding(tab, key, () => wait(250ms))
}
