// Whole days, played well and badly, and watched by someone who knows only the README. The watchers
// have their own numbers and measure their own distances, so they share no mistake with the rules.
import ./day { Controls, Day }
import ./hills { Hill }
import ./keeper { Direction }
import ./old_hand
import ./vector { Spot, Vector }

type Play = work | stand | flap | wander(Direction, across: i8, down: i8)
type Seconds = Int where 1 <= it <= 15
type Plan = List<(Play, Seconds)> where it.size <= 5

fn controls_in(play: Play, day: Day) -> Controls {
  match play {
    :work => old_hand.controls_for(day)
    :stand => Controls {}
    :flap => Controls { is_flapping: true }
    :wander(way, across, down) => Controls {
      walk: [way],
      aim: day.keeper.spot.vector() + Vector { x: F64(across), y: F64(down) },
    }
  }
}

// Leads the flock out, follows the plan, and follows it again at dusk. `watch` is shown the day
// before and after every tick.
fn play_out(hill: Hill, plan: Plan, watch: fn(Day, Day)) {
  var day = Day(hill)
  for plays in [[(Play.work, 15)] + plan, plan + [(Play.work, 15)]] {
    for (play, seconds) in plays {
      for _ in 0..seconds * 60 {
        before = copy day
        day.advance(controls_in(play, day))
        watch(before, day)
      }
    }

    day.call_home()
  }
}

fn distance(a: Vector, b: Vector) -> F64 { (a.x - b.x).hypot(a.y - b.y) }

test "through any day, each duck remembers just the snails that it has been near" (
  hill: Hill,
  plan: Plan,
) {
  set_time_limit(2m)
  var must_know = Set<(Int, Spot)>(), may_know = Set<(Int, Spot)>()
  play_out(hill, plan, (before, after) => {
    for duck in before.flock.out {
      for index, bed in after.crop.beds {
        if distance(duck.at, bed.spot.vector()) > 60.0 { continue }
        earlier = before.crop.beds[index]
        if bed.snails > 0 { must_know.add((duck.number, bed.spot)) }
        if bed.snails > 0 or bed.eaten > earlier.eaten { may_know.add((duck.number, bed.spot)) }
      }
    }

    for duck in after.flock.home + after.flock.out {
      for bed in after.crop.beds {
        if must_know.has((duck.number, bed.spot)) { expect duck.snail_spots.has(bed.spot) }
      }

      expect duck.snail_spots.all(spot => may_know.has((duck.number, spot)))
    }
  })
}
