// A keeper who plays by itself, with only the controls that a person has. It works the hillside
// behind the menu, and shows in the tests that every star can be won.
import ./day { Controls, Day, ticks_per_second }
import ./hills { Hill }
import ./route { walk_toward }
import ./steering { flap_range }
import ./vector { Vector }

// The flag is kept this far ahead of the flock.
const leading_distance = 90.0

// A day on which the flock is already out at work.
pub fn day_under_way(hill: Hill) -> Day {
  var day = Day(hill)
  for _ in 0..12 * ticks_per_second { work(edit day) }
  day
}

// Plays one tick, and calls the flock home once there's nothing left to weed.
pub fn work(edit day: Day) {
  if not day.crop.weeds.any(weed => weed.is_growing()) { day.call_home() }
  day.advance(controls_for(day))
}

pub fn controls_for(day: Day) -> Controls {
  crowded = day.crop.rice.first_where(rice => {
    rice.patch.warned_ticks() > 95 and rice.at.is_within(flap_range, day.flag.at)
  })

  if crowded is some(rice) { return Controls { aim: rice.at, is_flapping: true } }

  ducks = day.flock.places()
  aim = (if day.phase() == :daylight { aim_at_weeds(day, ducks) } else { aim_for_home(day, ducks) })
    else return Controls {}
  Controls { walk: walk_toward(day.hillside, day.keeper.spot, aim), aim }
}

// Leads the flock toward the next weed, while circling the flag so that they never settle.
fn aim_at_weeds(day: Day, ducks: [Vector]) -> Vector? {
  middle = try middle_of(ducks)
  weeds = day.crop.weeds.filter(weed => weed.is_growing())
  next = weeds.min_by(weed => weed.at.distance_to(middle))?.at else day.hillside.gate()
  angle = F64(day.tick) / 30.0
  lead(middle, next) + Vector { x: angle.cos() * 30.0, y: angle.sin() * 20.0 }
}

// Fetches the duck that's furthest from home, and the rest fall in on the way.
fn aim_for_home(day: Day, ducks: [Vector]) -> Vector? {
  gate = day.hillside.gate()
  lead(try ducks.max_by(duck => duck.distance_to(gate)), gate)
}

fn lead(from: Vector, goal: Vector) -> Vector { from + (goal - from).limited_to(leading_distance) }

// If the flock has split, this is the middle of its larger part.
fn middle_of(ducks: [Vector]) -> Vector? {
  central = try ducks.min_by(duck => ducks.sum(other => duck.distance_to(other)))
  group = ducks.filter(duck => duck.is_within(150.0, central))
  Vector { x: group.sum(duck => duck.x), y: group.sum(duck => duck.y) } / F64(group.size)
}
