import test_tabs { BrowserTab, css, open_blank_tab, role, wait }
import ./harvest_report { nearly_ripe, play_the_last_day }
import ./playing {
  call_home_at_once, hold, keeper_is_at, lead_into_the_rice, open_evening, open_menu, reading,
  reopen, title_shown,
}
import ./rules/season { after_catching }

with test_tabs

test "an unfinished season is replaced only after a yes" {
  tab = open_evening(after_catching(none, 0))
  tab.click("Menu")
  saved = tab.stored(:local, "season-steps")
  tab.click("New season")
  expect tab.is_visible("Replace your season on Grandmother’s Steps?")
  tab.click("Keep it")
  expect tab.is_visible("Continue") and tab.stored(:local, "season-steps") == saved

  tab.click("New season")
  tab.click("Replace it")
  expect reading(tab, "day") == "1 of 5"
  wait(250ms)
  hold(tab, "right", 1s)
  expect keeper_is_at(tab, 680.0, 580.0)
  call_home_at_once(tab)
  expect title_shown(tab) == "Day 1 of 5" and tab.count(role(:alert)) == 0
}

test "Enter that's held down on New season doesn't answer the question" {
  tab = open_evening(after_catching(none, 0))
  tab.click("Menu")
  saved = tab.stored(:local, "season-steps")
  tab.focus("New season")
  tab.key_down("enter")
  for _ in 0..5 { tab.key_repeat("enter") }
  tab.key_up("enter")
  expect tab.is_visible("Replace it") and tab.stored(:local, "season-steps") == saved
}

test "a finished season is replaced without a question, and its best harvest stays" {
  tab = open_evening(nearly_ripe([4, 4, 4, 4]))
  play_the_last_day(tab)
  tab.click("Menu")
  tab.click("New season")
  expect reading(tab, "day") == "1 of 5"
  tab.reload()
  expect tab.texts(css(".harvest")) == ["Best harvest 80% ★★☆"] and tab.count(css(".season")) == 0
}
