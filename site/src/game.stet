// The state of the game that's being played.
import ./rules/day { Day }

pub var today = Day(:heron)
