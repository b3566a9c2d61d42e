// Whole days, played well and badly, and watched by someone who knows only the README. The watchers
// have their own numbers and measure their own distances, so they share no mistake with the rules.
import ./day { Controls, Day }
import ./duck { Temper }
import ./hills { Hill }
import ./keeper { Direction }
import ./old_hand
import ./vector { Spot, Vector }

type Play = work | stand | flap | wander(Direction, across: i8, down: i8)
type Seconds = Int where 1 <= it <= 15
type Plan = List<(Play, Seconds)> where it.size <= 5

fn controls_in(play: Play, day: Day) -> Controls {
  match play {
    :work => old_hand.controls_for(day)
    :stand => Controls {}
    :flap => Controls { is_flapping: true }
    :wander(way, across, down) => Controls {
      walk: [way],
      aim: day.keeper.spot.vector() + Vector { x: F64(across), y: F64(down) },
    }
  }
}

// Leads the flock out, follows the plan, and follows it again at dusk. `watch` is shown the day
// before and after every tick.
fn play_out(hill: Hill, plan: Plan, watch: fn(Day, Day)) {
  var day = Day(hill)
  for plays in [[(Play.work, 15)] + plan, plan + [(Play.work, 15)]] {
    for (play, seconds) in plays {
      for _ in 0..seconds * 60 {
        before = copy day
        day.advance(controls_in(play, day))
        watch(before, day)
      }
    }

    day.call_home()
  }
}

fn distance(a: Vector, b: Vector) -> F64 { (a.x - b.x).hypot(a.y - b.y) }

test "through any day, each duck remembers just the snails that it has been near" (
  hill: Hill,
  plan: Plan,
) {
  set_time_limit(4m)
  var must_know = Set<(Int, Spot)>(), may_know = Set<(Int, Spot)>()
  play_out(hill, plan, (before, after) => {
    for duck in before.flock.out {
      for index, bed in after.crop.beds {
        if distance(duck.at, bed.spot.vector()) > 60.0 { continue }
        earlier = before.crop.beds[index]
        if bed.snails > 0 { must_know.add((duck.number, bed.spot)) }
        if bed.snails > 0 or bed.eaten > earlier.eaten { may_know.add((duck.number, bed.spot)) }
      }
    }

    for duck in after.flock.home + after.flock.out {
      for bed in after.crop.beds {
        if must_know.has((duck.number, bed.spot)) { expect duck.snail_spots.has(bed.spot) }
      }

      expect duck.snail_spots.all(spot => may_know.has((duck.number, spot)))
    }
  })
}

test "through any day, rice falls only after two seconds of warning, and does under a long crowd" (
  hill: Hill,
  plan: Plan,
) {
  set_time_limit(4m)

  // For each patch, these count the ticks of crowding since its warning came on, and the ticks of
  // crowding in a row since it last lost a plant.
  var warned = Map<Int, Int>(), unharmed = Map<Int, Int>()
  play_out(hill, plan, (before, after) => {
    if after.tick == before.tick { return }
    for index, rice in after.crop.rice {
      is_crowded = before.flock.out.count(duck => distance(duck.at, rice.at) <= 33.0) >= 4
      lost = before.crop.rice[index].patch.standing - rice.patch.standing
      edit ticks_warned = warned.get_or_insert(index, 0)
      if lost != 0 { expect lost == 1 and is_crowded and ticks_warned >= 120 }
      if is_crowded { ticks_warned += 1 }
      if not rice.patch.is_warning() { ticks_warned = 0 }

      edit ticks_unharmed = unharmed.get_or_insert(index, 0)
      ticks_unharmed = if is_crowded and lost == 0 { ticks_unharmed + 1 } else { 0 }
      expect ticks_unharmed < 186 or rice.patch.standing == 0
    }
  })
}

test "through any day, the flag stays on its pole, and the ducks inside the outer banks" (
  hill: Hill,
  plan: Plan,
) {
  set_time_limit(4m)
  play_out(hill, plan, (_, after) => {
    expect distance(after.flag.at, after.keeper.spot.vector()) < 200.001
    expect after.flock.out.all(duck => after.hillside.plot_at(duck.at) is not none)
  })
}

type Move { walk: List<Direction>, aim: (i8, i8)?, is_flapping: Bool, ticks: u8 }
type Moves = List<Move> where it.size <= 5

test "however the flag is moved, the drift that the ducks see closes in on its real velocity" (
  hill: Hill,
  moves: Moves,
) {
  var day = Day(hill)
  for move in moves {
    aim = move.aim.map(((x, y)) => day.keeper.spot.vector() + Vector { x: F64(x), y: F64(y) } * 3.0)
    for _ in 0..move.ticks {
      before = copy day.flag
      day.advance(Controls { walk: move.walk, aim, is_flapping: move.is_flapping })
      velocity = day.flag.at - before.at
      expect distance(day.flag.drift, velocity) <= distance(before.drift, velocity) * 0.99 + 1e-9
    }
  }
}

test "on every hillside, shy ducks bunch up through the day, and every temper weeds" {
  var day = Day(each(Hill.steps, Hill.heron, Hill.clouds))
  for temper in Temper.all {
    expect day.flock.home.count(duck => duck.temper == temper) * 3 == day.flock.size
  }

  // For each temper, this adds up how far its ducks are from their nearest neighbors.
  var gaps = [0.0; 3]
  while day.phase() == :daylight {
    old_hand.work(edit day)
    if not day.flock.home.is_empty() { continue }
    for duck in day.flock.out {
      others = day.flock.out.filter(other => other.number != duck.number)
      gaps[Int(duck.temper)] += others.map(other => distance(duck.at, other.at)).min() else 0.0
    }
  }

  expect gaps[Int(Temper.bold)] > gaps[Int(Temper.steady)] > gaps[Int(Temper.shy)]

  // A weed is put down to the duck that takes its last bite, so an unlucky one may have none.
  eaten = day.crop.weeds.count(weed => not weed.is_growing())
  shares = Temper.all.map(
    temper => day.flock.out.filter(duck => duck.temper == temper).sum(duck => duck.weeds_eaten)
  )
  expect shares.sum() == eaten and shares.all(share => share * 10 > eaten)
}

test "on every hillside, bold ducks push to the front of a flock that's led along a terrace" {
  var day = Day(each(Hill.steps, Hill.heron, Hill.clouds))
  var aim = day.hillside.pond().water().at(0.5, 0.5)
  for _ in 0..600 { day.advance(Controls { aim }) }
  for _ in 0..360 {
    aim.x += 0.9
    day.advance(Controls { aim, walk: if F64(day.keeper.spot.x) < aim.x { [:right] } else { [] } })
  }

  expect_bold_in_front(day)
}

// There's no aim until the pointer has moved, nor ever for a player who has only the keys.
test "on every hillside, bold ducks push to the front when the flag is only carried along" {
  var day = Day(each(Hill.steps, Hill.heron, Hill.clouds))
  for _ in 0..600 { day.advance(Controls {}) }
  for tick in 0..360 {
    day.advance(Controls { walk: if tick % 10 < 3 { [:right] } else { [] } })
  }

  expect_bold_in_front(day)
}

// The flock is heading to the right.
fn expect_bold_in_front(day: Day) {
  [bold, steady, shy] = [Temper.bold, Temper.steady, Temper.shy].map(temper => {
    ducks = day.flock.out.filter(duck => duck.temper == temper)
    ducks.sum(duck => duck.at.x) / F64(ducks.size)
  }) else panic("there are three tempers")

  // A duck is about 25 long.
  expect bold > steady > shy and bold > shy + 25.0
}
