import test_tabs { wait }
import ./art/camera { bend }
import ./playing { canvas, flag_is_over, hold, keeper_is_at, open_game, point_at }

with test_tabs

test "the arrows and W, A, S and D walk the keeper to the ends of the banks" {
  tab = open_game()
  wait(1s)
  expect keeper_is_at(tab, 500.0, 580.0)
  hold(tab, each("down", "s"), 2s)
  expect keeper_is_at(tab, 500.0, 720.0) and not keeper_is_at(tab, 500.0, 580.0)
  hold(tab, "d", 4s)
  expect keeper_is_at(tab, 1020.0, 720.0)
}

test "the keeper stops when the key is let go" {
  tab = open_game()
  wait(1s)
  hold(tab, "right", 1s)
  wait(2s)
  expect keeper_is_at(tab, 680.0, 580.0)
}

test "the flag follows the pointer, but only as far as the pole reaches" {
  tab = open_game()
  expect flag_is_over(tab, "the pond")
  point_at(tab, 600.0, 660.0)
  wait(2s)
  expect flag_is_over(tab, "Long Terrace")
  point_at(tab, 900.0, 500.0)
  wait(2s)
  expect flag_is_over(tab, "Banana Terrace")
  hold(tab, "right", 1s)
  expect flag_is_over(tab, "Frog Terrace")
}

test "on a touch screen the keeper walks after a finger, until the touch is canceled" {
  tab = open_game(has_touch: true)
  finger = bend(Vector { x: 900.0, y: 380.0 })
  tab.finger_down(canvas, finger.x, finger.y)
  wait(500ms)
  tab.cancel_touch()
  wait(4s)
  expect not flag_is_over(tab, "Shrine Terrace")
  tab.finger_down(canvas, finger.x, finger.y)
  wait(4s)
  expect flag_is_over(tab, "Shrine Terrace")
}
