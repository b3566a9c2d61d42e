import test_tabs { BrowserTab, wait }
import ./art/camera { bend }
import ./testing/playing { canvas, flag_is_over, hold, open_game, point_at }
import ./testing/shots { color_over, is_flapping_at, keeper_is_at }

with test_tabs

test "the arrows and W, A, S and D walk the keeper to the ends of the banks" {
  tab = open_game()
  wait(1s)
  expect keeper_is_at(tab, 500, 580)
  hold(tab, each("down", "s"), 2s)
  expect keeper_is_at(tab, 500, 720) and not keeper_is_at(tab, 500, 580)
  hold(tab, "d", 4s)
  expect keeper_is_at(tab, 1020, 720)
}

test "the keeper stops when the key is let go" {
  tab = open_game()
  wait(1s)
  hold(tab, "right", 1s)
  wait(2s)
  expect keeper_is_at(tab, 680, 580)
}

test "the flag follows the pointer, but only as far as the pole reaches" {
  tab = open_game()
  expect flag_is_over(tab, "the pond")
  point_at(tab, 600.0, 660.0)
  wait(2s)
  expect flag_is_over(tab, "Long Terrace")
  point_at(tab, 900.0, 500.0)
  wait(2s)
  expect flag_is_over(tab, "Banana Terrace")
  hold(tab, "right", 1s)
  expect flag_is_over(tab, "Frog Terrace")
}

test "on a touch screen the keeper walks after a finger, until the touch is canceled" {
  tab = open_game(has_touch: true)
  finger = bend(Vector { x: 900.0, y: 380.0 })
  tab.finger_down(canvas, finger.x, finger.y)
  wait(500ms)
  tab.cancel_touch()
  wait(4s)
  expect not flag_is_over(tab, "Shrine Terrace")
  tab.finger_down(canvas, finger.x, finger.y)
  wait(4s)
  expect flag_is_over(tab, "Shrine Terrace")
}

test "the keys still walk after Call home has been clicked" {
  tab = open_game()
  wait(2s)
  tab.click("Call home")
  hold(tab, "down", 1s)
  expect tab.is_focused(canvas) and keeper_is_at(tab, 500, 720)
}

test "the browser's own shortcuts don't walk the keeper, or leave a key stuck" {
  tab = open_game()
  wait(1s)
  tab.key_down("right")
  wait(1s)
  tab.key_down("meta")
  tab.key_down("a")
  wait(1s)
  expect keeper_is_at(tab, 680, 580)
}

test "a second finger flaps the flag without moving it" {
  tab = open_game(has_touch: true)
  touch(tab, 400.0, 660.0, 1)
  wait(8s)
  expect has_ducks_round(tab, 400.0, 660.0) and not is_flapping_at(tab, 400.0, 660.0)
  tab.finger_down(canvas, 900.0, 380.0, finger: 2)
  wait(2s)
  expect flag_is_over(tab, "the pond") and not has_ducks_round(tab, 400.0, 660.0)
  expect is_flapping_at(tab, 400.0, 660.0)
}

// Leads in the pond, and flaps with a second finger far up the hill. Then the first is lifted, and
// the second slips a little.
fn lift_the_leader() -> BrowserTab {
  tab = open_game(has_touch: true)
  touch(tab, 400.0, 660.0, 1)
  wait(3s)
  touch(tab, 900.0, 500.0, 2)
  tab.finger_up(finger: 1)
  second = bend(Vector { x: 900.0, y: 500.0 })
  tab.finger_move(canvas, second.x + 2.0, second.y, finger: 2)
  tab
}

fn touch(tab: BrowserTab, x: F64, y: F64, finger: Int) {
  point = bend(Vector { x, y })
  tab.finger_down(canvas, point.x, point.y, finger: finger)
}

test "lifting two fingers unevenly leaves the flag where it was" {
  tab = lift_the_leader()
  tab.finger_up(finger: 2)
  wait(2s)
  expect flag_is_over(tab, "the pond") and keeper_is_at(tab, 500, 580)
}

test "a finger that's put back leads again, while the second goes on flapping" {
  set_time_limit(2m)
  tab = lift_the_leader()
  wait(1s)
  expect flag_is_over(tab, "the pond") and is_flapping_at(tab, 400.0, 660.0)

  touch(tab, 600.0, 660.0, 1)
  wait(2s)
  expect flag_is_over(tab, "Long Terrace") and is_flapping_at(tab, 600.0, 660.0)

  tab.finger_up(finger: 2)
  wait(250ms)
  expect flag_is_over(tab, "Long Terrace") and not is_flapping_at(tab, 600.0, 660.0)
  far = bend(Vector { x: 900.0, y: 380.0 })
  tab.finger_move(canvas, far.x, far.y, finger: 1)
  wait(4s)
  expect flag_is_over(tab, "Shrine Terrace")
}

// Plumage is warmer in color than the water and its ripples.
fn has_ducks_round(tab: BrowserTab, x: F64, y: F64) -> Bool {
  [-40.0, -20.0, 20.0, 40.0].any(across => {
    [-20.0, 0.0, 20.0].any(down => {
      color = color_over(tab, x + across, y + down)
      color.r > color.b + 10
    })
  })
}

test "the flag comes to rest right under the pointer, though the terraces are drawn bent" {
  tab = open_game()
  point_at(tab, 345.0, 445.0)
  hold(tab, "left", 1s)
  wait(2s)
  expect flag_is_over(tab, "Banana Terrace")
  point_at(tab, 335.0, 445.0)
  wait(1s)
  expect flag_is_over(tab, "dry land")
  point_at(tab, 345.0, 435.0)
  wait(1s)
  expect flag_is_over(tab, "dry land")
}
