import ./crop { SnailBed }
import ./hills { Hill }

const steps = Hill.steps.hillside()
const gate = steps.gate()

fn let_out(size: Size) -> Flock {
  var flock = Flock(size, gate)
  for _ in 0..900 {
    flock.move_in_yard(gate, true)
    flock.let_one_out(gate)
  }

  flock
}

// Only this module may build a flock, so testing/samples.tests does it through the next two.

// A whole flock of which just the ducks with these names are out, side by side from `place`. They
// have seen the snails that are there.
pub fn with_strays(flock: Flock, names: [Str], place: Vector, crop: Crop) -> Flock {
  var out = flock.home.filter(duck => names.has(duck.name()))
  for index, edit duck in out {
    duck.at = place + Vector { x: F64(index) * 40.0 }
    duck.look_for_snails(crop.beds)
  }

  Flock { size: flock.size, home: flock.home.filter(duck => not names.has(duck.name())), out }
}

// A whole flock of which the first `count` are out, in rows of eight that are this far apart, round
// a bed of snails that they've all seen.
pub fn with_sleepers(flock: Flock, count: Size, bed: SnailBed, spacing: Vector) -> Flock {
  var out = flock.home.filter(duck => duck.number < count)
  for index, edit duck in out {
    duck.at = bed.spot.vector()
    duck.look_for_snails([bed])
    duck.at += Vector { x: F64(index % 8 - 4) * spacing.x, y: F64(index / 8 - 1) * spacing.y }
  }

  Flock { size: flock.size, home: flock.home.filter(duck => duck.number >= count), out }
}

fn Flock.follow(edit self, flag: Vector, supper: Vector?, ticks: Int) {
  var crop = Crop {}
  for tick in 0..ticks {
    @forage(steps, edit crop, Flag { at: flag }, supper, tick)
    if supper is not none { _ = @count_one_in(gate) }
  }
}

test "the whole flock walks out through the gate, into the pond" {
  flock = let_out(24)
  expect flock.home.is_empty() and flock.out.size == 24
  expect flock.out.all(duck => steps.has_room_for_duck(duck.at))
}

test "the flock follows the flag over a bank, and is counted home when it's led to supper" {
  var flock = let_out(12)
  flock.follow(Vector { x: 450.0, y: 660.0 }, none, 200)
  flock.follow(Vector { x: 600.0, y: 660.0 }, none, 400)
  expect flock.out.all(duck => duck.at.x > 520.0)

  flock.follow(Vector { x: 600.0, y: 660.0 }, gate, 300)
  expect flock.home.is_empty()
  flock.follow(Vector { x: 400.0, y: 660.0 }, gate, 600)
  expect flock.home.map(duck => duck.number).sorted() == List.filled_by(12, number => number)
}

test "shy ducks end up nearer to the middle of a resting flock than bold ones" {
  var flock = let_out(18)
  flag = Vector { x: 380.0, y: 660.0 }
  flock.follow(flag, none, 900)
  spreads = [Temper.shy, Temper.bold].map(temper => {
    flock.out.filter(duck => duck.temper == temper).sum(duck => duck.at.distance_to(flag))
  })

  expect spreads[0] * 1.5 < spreads[1]
}

test "on every hillside, each duck in the roll call has a name of its own" (hill: Hill) {
  expect Set.of(Flock(hill.ducks, gate).home.map(duck => duck.name())).size == hill.ducks
}

test "new ducks carry on the order of tempers, and have names of their own" (hill: Hill) {
  var flock = Flock(hill.ducks, gate)
  for _ in 0..4 { flock = flock.overnight(2, gate) }
  expect flock.home[hill.ducks..].map(duck => duck.temper)
    == [:bold, :shy, :steady, :shy, :bold, :steady, :bold, :shy]
  expect Set.of(flock.home.map(duck => duck.name())).size == hill.ducks + 8
}
