// Finding a way along the banks, for a keeper who isn't being steered by keys.
import ./hillside { Hillside, bank_grid }
import ./keeper { Direction }
import ./vector { Spot, Vector }

// From this near, the pole reaches a place with room to swing.
const near_enough = 130.0

// A place on the banks, and the way to set out in order to get there.
data Stop { spot: Spot, first_way: Direction? }

// The key to hold to get near to `goal`, or as near as the banks allow. It's empty once there.
pub fn walk_toward(hillside: Hillside, from: Spot, goal: Vector) -> List<Direction> {
  way = best_stop(hillside, from, goal).first_way else return []
  [way]
}

// Searches outward from the keeper, so the first stop that's near enough is the shortest walk.
fn best_stop(hillside: Hillside, from: Spot, goal: Vector) -> Stop {
  var best = Stop { spot: Spot { x: on_grid(from.x), y: on_grid(from.y) }, first_way: none }
  var waiting = Deque<Stop>(), seen = Set.of([best.spot])
  waiting.push_back(best)
  loop {
    stop = waiting.pop_front() else return best
    distance = stop.spot.vector().distance_to(goal)
    if distance <= near_enough { return stop }
    if distance < best.spot.vector().distance_to(goal) { best = stop }

    for way in Direction.all {
      next = way.onward(stop.spot, bank_grid)
      if seen.has(next) or not hillside.is_bank(way.onward(stop.spot, 1)) { continue }
      seen.add(next)
      waiting.push_back(Stop { spot: next, first_way: stop.first_way else way })
    }
  }
}

fn on_grid(position: Int) -> Int { (position + bank_grid / 2).floor_div(bank_grid) * bank_grid }
