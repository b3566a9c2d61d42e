// Turns the time between frames into whole ticks, so the game runs alike on every screen.
import ./day { ticks_per_second }

// A longer gap between frames counts as this many ticks, so that a stall can't skip a warning.
const most_ticks = 15

pub type Ticker { spare_ticks: F64 = 0.5 }

pub fn Ticker.new() -> Ticker { Ticker {} }

pub fn Ticker.ticks_in(edit self, milliseconds: F64) -> Int {
  // No frame takes more than a quarter of a second of the game's time.
  claim 0 <= result <= ticks_per_second / 4

  due = @spare_ticks + milliseconds * F64(ticks_per_second) / 1000.0
  @spare_ticks = due - due.floor()
  due.to_int_clamped(0, most_ticks)
}
