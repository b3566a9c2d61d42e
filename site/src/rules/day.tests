import ./route { walk_toward }

fn Day.play(edit self, controls: Controls, seconds: Int) {
  for _ in 0..seconds * ticks_per_second { @advance(controls) }
}

fn Day.flattened(self) -> Int { @crop.rice.sum(rice => 4 - rice.patch.standing) }

const over_long_terrace = Vector { x: 600.0, y: 660.0 }

// A day on which the flock has come out, and gathered at the far side of the pond.
fn gathered() -> Day {
  var day = Day(:steps)
  day.play(Controls { aim: Vector { x: 450.0, y: 660.0 } }, 8)
  day
}

test "left in the pond, the flock does no harm and no weeding, and goes home at sunset" {
  var day = Day(:steps)
  day.play(Controls {}, 89)
  expect day.phase() == :daylight and day.seconds_left() == 1 and day.flock.out.size == 12
  day.play(Controls {}, 1)
  expect day.phase() == :dusk and day.seconds_left() == 30
  day.play(Controls {}, 10)
  expect day.phase() == :night and day.flock.home.size == 12
  expect day.flattened() == 0 and day.crop.weeds.all(weed => weed.is_growing())
}

test "a flock under a still flag flattens the rice, and flapping the flag saves it" {
  var day = gathered()
  while not day.crop.rice.any(rice => rice.patch.warned_ticks() > 110) and day.tick < 3000 {
    day.advance(Controls { aim: over_long_terrace })
  }

  var flapped = copy day
  flapped.play(Controls { aim: over_long_terrace, is_flapping: true }, 3)
  day.play(Controls { aim: over_long_terrace }, 3)
  expect day.flattened() > 0 and flapped.flattened() == 0
}

// The keeper walks toward the aim, as on a touch screen.
fn Day.lead_to(edit self, aim: Vector, time: Duration) {
  for _ in 0..time.ms() * ticks_per_second / 1000 {
    @advance(Controls { aim, walk: walk_toward(@hillside, @keeper.spot, aim) })
  }
}

const corner = Vector { x: 150.0, y: 600.0 }

// Ginger Terrace juts out past the pond, so ducks there press against its bank to get at the grain.
fn cornered_at_sunset() -> Day {
  var day = Day(:clouds)
  day.lead_to(Vector { x: 340.0, y: 690.0 }, 10s)
  day.lead_to(Vector { x: 320.0, y: 550.0 }, 2.5s)
  day.lead_to(corner, 2.5s)
  day.call_home()
  day
}

test "at dusk, the flag leads the flock along a terrace, away from the grain" {
  var day = cornered_at_sunset()
  day.lead_to(Vector { x: 400.0, y: 550.0 }, 4s)
  terraces = day.hillside.terraces()
  expect day.flock.places().count(at => at.x > 300.0 and terraces.any(plot => plot.covers(at)))
    >= 18
}

test "a cornered flock that's led round by the pond comes home, and no plant falls" {
  var day = cornered_at_sunset()
  at_sunset = day.flattened()
  day.lead_to(Vector { x: 340.0, y: 570.0 }, 2s)
  day.lead_to(Vector { x: 320.0, y: 700.0 }, 3s)
  day.lead_to(day.hillside.gate(), 25s)
  expect (day.phase(), day.flock.home.size, day.flattened() - at_sunset) == (:night, 24, 0)
}

test "a cornered flock comes home to a flag that's held at the gate" {
  var day = cornered_at_sunset()
  day.lead_to(day.hillside.gate(), 30s)
  expect (day.phase(), day.flock.home.size) == (:night, 24)
}

test "flapping the flag saves the rice at dusk too, from ducks that can see the grain" {
  var day = cornered_at_sunset()
  while not day.crop.rice.any(rice => rice.patch.warned_ticks() >= 60) and day.phase() == :dusk {
    day.advance(Controls { aim: corner })
  }

  crowded = day.crop.rice.max_by(rice => rice.patch.warned_ticks()) else panic("no rice")
  expect crowded.at.is_within(150.0, day.hillside.gate())
  var flapped = copy day
  flapped.play(Controls { aim: crowded.at, is_flapping: true }, 3)
  day.play(Controls { aim: crowded.at }, 3)
  expect (day.flattened(), flapped.flattened()) == (4, 0)
}

test "a flock that's left idle in the rice huddles, and flattens it" {
  var day = gathered()
  day.play(Controls { aim: over_long_terrace }, 8)
  day.play(Controls { walk: [:right, :up], aim: Vector { x: 1200.0, y: 0.0 } }, 10)
  before = day.flattened()
  day.play(Controls {}, 30)
  expect day.flattened() > before
}

test "ducks that aren't led home are still out at dark, and then nothing more happens" {
  var day = gathered()
  day.play(Controls { aim: over_long_terrace }, 20)
  day.call_home()
  day.play(Controls { aim: over_long_terrace }, 10)
  day.call_home()
  expect day.seconds_left() == 20
  day.play(Controls { aim: over_long_terrace }, 20)
  expect day.phase() == :night and day.flock.out.size == 12

  at_dark = copy day
  day.play(Controls { walk: [:left] }, 1)
  expect (day.tick, day.sunset_at, day.last_counted_at)
    == (at_dark.tick, at_dark.sunset_at, at_dark.last_counted_at)
  expect (day.keeper, day.flag, day.flock, day.crop)
    == (at_dark.keeper, at_dark.flag, at_dark.flock, at_dark.crop)
}

test "with no aim, the keeper carries the flag along" {
  var day = Day(:steps)
  before = day.flag.at
  day.play(Controls { walk: [:right] }, 1)
  expect day.flag.at.is_within(0.01, before + Vector { x: 180.0 })
}

// Brings the flock back to the pond, takes the flag off the water, and counts the ducks that then
// make their own way to the snails. One that has just eaten takes half a minute to want more.
fn Day.ducks_going_to(edit self, snails: Vector) -> Int {
  @play(Controls { aim: Vector { x: 520.0, y: 660.0 } }, 4)
  @play(Controls { aim: Vector { x: 420.0, y: 660.0 } }, 6)
  var seen_off = Set<Int>(), arrived = Set<Int>()
  for _ in 0..40 * ticks_per_second {
    @advance(Controls { walk: [:left], aim: Vector { x: 60.0, y: 660.0 } })
    for duck in @flock.out {
      if duck.at.x < 500.0 { seen_off.add(duck.number) }
      if seen_off.has(duck.number) and duck.at.is_within(25.0, snails) { arrived.add(duck.number) }
    }
  }

  arrived.size
}

test "every duck goes back from the pond to snails that it was shown, and none finds them unshown" {
  var shown = gathered(), unshown = gathered()
  snails = shown.crop.beds[3].spot.vector()
  shown.play(Controls { aim: snails }, 15)
  expect shown.ducks_going_to(snails) == 12 and unshown.ducks_going_to(snails) == 0
}
