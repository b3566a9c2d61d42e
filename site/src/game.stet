// The state of the game that's being played.
import ./rules/day { Day }
import ./rules/old_hand
import ./rules/ticker { Ticker }

pub var today = Day(:heron)

task run_the_day {
  var clock = Ticker(), last_frame = await Window.next_frame()
  loop {
    now = await Window.next_frame()
    for _ in 0..clock.ticks_in(now - last_frame) { @today.advance(old_hand.controls_for(@today)) }
    last_frame = now
  }
}
