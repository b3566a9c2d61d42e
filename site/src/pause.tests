import test_tabs { BrowserTab, css, role, wait }
import ./testing/playing { canvas, flag_is_over, hold, open_game, open_menu, point_at, reading }
import ./testing/shots { is_flapping_at, keeper_is_at }

with test_tabs

test "P and Escape each stop the clock, and start it again" {
  key = each("p", "escape")
  tab = open_game()
  wait(2500ms)
  tab.press(key)
  wait(20s)
  expect tab.is_visible(role(:dialog, "Paused")) and reading(tab, "clock") == "1:28"
  tab.press(key)
  wait(3s)
  expect not tab.is_visible(role(:dialog, "Paused")) and reading(tab, "clock") == "1:25"
}

test "a long press of Escape pauses the day, and leaves it paused" {
  tab = open_game()
  tab.key_down("escape")
  wait(500ms)
  tab.key_repeat("escape")
  tab.key_up("escape")
  expect tab.is_visible(role(:dialog, "Paused"))
}

test "the browser's own shortcuts, such as the one to print, don't end a pause" {
  tab = open_game()
  tab.press("p")
  tab.press(each("ctrl+p", "meta+p", "alt+p"))
  expect tab.is_visible(role(:dialog, "Paused"))
}

test "leaving the tab pauses the day, and lets go of a key that was held" {
  tab = open_game()
  wait(1s)
  tab.key_down("right")
  wait(1s)
  tab.hide()
  wait(1m)
  tab.show()
  tab.click("Carry on")
  wait(2s)
  expect keeper_is_at(tab, 680, 580)
}

test "after the Pause button has been used, Space still flaps and doesn't press it again" {
  tab = open_game()
  tab.click("Pause")
  tab.click("Carry on")
  hold(tab, "space", 1s)
  expect not tab.is_visible(role(:dialog, "Paused"))
}

test "a pause can start the day over, or leave for the menu" {
  tab = open_game()
  wait(5s)
  tab.press("h")
  expect tab.is_visible("Dark in")
  tab.click("Pause")
  tab.click("Start over")
  expect tab.texts(css(".hud dd")) == ["1:30", "0%", "100%", "0 out, 12 home"]
  tab.press("p")
  tab.click("Menu")
  expect tab.is_visible("Open the gate")
}

test "the game's keys do nothing in the menu" {
  tab = open_menu()
  tab.press("p")
  tab.hide()
  tab.show()
  expect tab.is_visible("Open the gate") and not tab.is_visible(role(:dialog, "Paused"))
}

test "after a pause, the flag still aims at a mouse that hasn't moved" {
  key = each("p", "escape")
  tab = open_game()
  tab.point_at(canvas, 400.0, 640.0)
  tab.press(key)
  tab.press(key)
  hold(tab, "d", 1s)
  expect flag_is_over(tab, "the pond")
}

test "a mouse that's moved during a pause aims as soon as the day goes on" {
  tab = open_game()
  tab.point_at(canvas, 400.0, 640.0)
  tab.press("p")
  point_in_pause(tab, 600.0, 660.0)
  tab.press("p")
  wait(1s)
  expect flag_is_over(tab, "Long Terrace")
}

// The dialog's backdrop is over the whole window.
fn point_in_pause(tab: BrowserTab, x: F64, y: F64) {
  paper = tab.bounding_box(role(:dialog, "Paused"))
  tab.point_at(role(:dialog, "Paused"), x - paper.x, y - paper.y)
}

test "an aim that a finger left is still there after a pause" {
  tab = open_game(has_touch: true)
  tab.finger_down(canvas, 400.0, 640.0)
  tab.finger_up()
  tab.tap("Pause")
  tab.tap("Carry on")
  hold(tab, "d", 1s)
  expect flag_is_over(tab, "the pond")
}

test "a finger that's down when a pause begins counts as lifted" {
  tab = open_game(has_touch: true)
  tab.finger_down(canvas, 400.0, 640.0)
  tab.press("p")
  tab.press("p")
  tab.finger_move(canvas, 600.0, 660.0)
  hold(tab, "d", 1s)
  expect flag_is_over(tab, "the pond") and keeper_is_at(tab, 680, 580)
}

test "a mouse that clicks Carry on aims at what was behind the button" {
  tab = open_game()
  tab.point_at(canvas, 600.0, 660.0)
  wait(1s)
  expect flag_is_over(tab, "Long Terrace")
  tab.click("Pause")
  tab.click("Carry on")
  wait(1s)
  expect flag_is_over(tab, "the pond")
}

test "a mouse that's over the bar's buttons isn't over the picture, before a pause or after it" {
  tab = open_game()
  tab.point_at(canvas, 400.0, 640.0)
  tab.click("Pause")
  tab.press("p")
  hold(tab, "d", 1s)
  expect flag_is_over(tab, "the pond")
}

test "a new day opens with no aim, and the mouse takes it up after a pause" {
  tab = open_game()
  tab.press("p")
  point_in_pause(tab, 300.0, 640.0)
  tab.press_in("Start over", "enter")
  hold(tab, "d", 1s)
  expect flag_is_over(tab, "Long Terrace")
  tab.press("p")
  tab.press("p")
  wait(1s)
  expect flag_is_over(tab, "the pond")
}

test "a pause ends the flapping, and keeps the aim, of a mouse whose button is held" {
  tab = open_game()
  point_at(tab, 400.0, 660.0)
  tab.pointer_down()
  wait(1s)
  expect is_flapping_at(tab, 400.0, 660.0)
  tab.press("p")
  tab.press("p")
  hold(tab, "down", 1s)
  expect not is_flapping_at(tab, 400.0, 660.0)
}

test "if the window changes during a pause, a still mouse aims at what's under it afterward" {
  tab = open_game()
  tab.point_at(canvas, 280.0, 480.0)
  wait(1s)
  expect flag_is_over(tab, "dry land")
  tab.press("p")
  tab.resize(390, 844)
  tab.press("p")
  wait(1s)
  expect flag_is_over(tab, "Banana Terrace")
}

test "an aim that a finger has taken from the mouse outlasts a pause, until the mouse moves" {
  tab = open_game(has_touch: true)
  tab.point_at(canvas, 600.0, 660.0)
  wait(1s)
  expect flag_is_over(tab, "Long Terrace")
  tab.finger_down(canvas, 400.0, 640.0)
  tab.finger_up()
  wait(1s)
  tab.press("p")
  tab.press("p")
  wait(1s)
  expect flag_is_over(tab, "the pond")
  tab.point_at(canvas, 601.0, 660.0)
  wait(1s)
  expect flag_is_over(tab, "Long Terrace")
}
