import test_tabs
import ../rules/vector { Vector }
import ../testing/board_reader { read_board }
import ../testing/twin { Twin }

with test_tabs

test "the board over the gate appears at sunset, and reads right at every count" {
  set_time_limit(4m)

  // At this rate no two ducks come in during one frame, so every digit has its turn.
  var twin = Twin(:steps, frame_rate: 5)
  twin.play_for(8)
  expect read_board(twin.look(), :steps) is none

  // The flock is away in the rice at sunset, and straggles home.
  twin.lead_to(Vector { x: 600.0, y: 660.0 })
  twin.play_for(5)
  twin.call_home()
  twin.play_for(2)
  twin.lead_to(Vector { x: 400.0, y: 660.0 })
  for home in 0..=12 {
    twin.play_until(day => day.flock.home.size >= home)
    expect read_board(twin.look(), :steps) == "{home} of 12"
  }
}
