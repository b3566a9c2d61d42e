import test_tabs { css, role, wait }
import ./playing { hold, keeper_is_at, open_game, open_menu, reading }

with test_tabs

test "P and Escape each stop the clock, and start it again" {
  key = each("p", "escape")
  tab = open_game()
  wait(2500ms)
  tab.press(key)
  wait(20s)
  expect tab.is_visible(role(:dialog, "Paused")) and reading(tab, "clock") == "1:28"
  tab.press(key)
  wait(3s)
  expect not tab.is_visible(role(:dialog, "Paused")) and reading(tab, "clock") == "1:25"
}

test "a long press of Escape pauses the day, and leaves it paused" {
  tab = open_game()
  tab.key_down("escape")
  wait(500ms)
  tab.key_repeat("escape")
  tab.key_up("escape")
  expect tab.is_visible(role(:dialog, "Paused"))
}

test "the browser's own shortcuts, such as the one to print, don't end a pause" {
  tab = open_game()
  tab.press("p")
  tab.press(each("ctrl+p", "meta+p", "alt+p"))
  expect tab.is_visible(role(:dialog, "Paused"))
}

test "leaving the tab pauses the day, and lets go of a key that was held" {
  tab = open_game()
  wait(1s)
  tab.key_down("right")
  wait(1s)
  tab.hide()
  wait(1m)
  tab.show()
  tab.click("Carry on")
  wait(2s)
  expect keeper_is_at(tab, 680.0, 580.0)
}

test "after the Pause button has been used, Space still flaps and doesn't press it again" {
  tab = open_game()
  tab.click("Pause")
  tab.click("Carry on")
  hold(tab, "space", 1s)
  expect not tab.is_visible(role(:dialog, "Paused"))
}

test "a pause can start the day over, or leave for the menu" {
  tab = open_game()
  wait(5s)
  tab.press("h")
  expect tab.is_visible("Dark in")
  tab.click("Pause")
  tab.click("Start over")
  expect tab.texts(css(".hud dd")) == ["1:30", "0%", "100%", "0 out, 12 home"]
  tab.press("p")
  tab.click("Menu")
  expect tab.is_visible("Open the gate")
}

test "the game's keys do nothing in the menu" {
  tab = open_menu()
  tab.press("p")
  tab.hide()
  tab.show()
  expect tab.is_visible("Open the gate") and not tab.is_visible(role(:dialog, "Paused"))
}
