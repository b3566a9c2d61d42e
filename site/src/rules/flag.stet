// The flag at the end of the keeper's pole.
import ./vector { Vector }

pub const pole_reach = 200.0

// A long pole can't be whipped about, so the flag moves at most this far in a tick.
const top_speed = 11.0

pub data Flag {
  at: Vector,
  // The flag's recent velocity, in units a tick, which shows the ducks where it's heading.
  drift: Vector = Vector {},
  is_flapping: Bool = false,
}

// Swings toward `aim` for one tick, as far as a pole that's held at `hands` will reach.
pub fn Flag.swing(edit self, hands: Vector, aim: Vector) {
  wanted = within_reach(hands, aim)
  @move_to(within_reach(hands, @at + ((wanted - @at) * 0.2).limited_to(top_speed)))
}

// Goes along with a keeper who has walked this far in one tick.
pub fn Flag.carry(edit self, walked: Vector) { @move_to(@at + walked) }

fn Flag.move_to(edit self, next: Vector) {
  @drift += (next - @at - @drift) * 0.06
  @at = next
}

fn within_reach(hands: Vector, point: Vector) -> Vector {
  hands + (point - hands).limited_to(pole_reach)
}
