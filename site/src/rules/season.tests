import ./day { Controls }
import ./duck { Temper }
import ./flock { with_sleepers, with_strays }
import ./growth { weeded_to, weeds_left }
import ./tally { rice_standing }
import ./vector { Vector }

// Calls home at once, and lets the day run out.
pub fn idle_day(dawn: Dawn) -> Day {
  var day = Day.from(dawn)
  day.call_home()
  while day.phase() != :night { day.advance(Controls {}) }
  day
}

pub fn tomorrow(season: Season?, hill: Hill = :steps) -> Dawn {
  dawn_after(season, hill) else panic("the season is over")
}

pub fn after(season: Season?, day: Day) -> Season {
  with_day(season, day) else panic("the day wasn't counted")
}

// The evening after an idle day, but as if the flock had caught this many snails in it.
pub fn after_catching(season: Season?, snails: Size, hill: Hill = :steps) -> Season {
  evening = after(season, idle_day(tomorrow(season, hill: hill)))
  Season { ..evening, snails: evening.snails + snails }
}

pub fn with_crop(season: Season, crop: Crop) -> Season { Season { ..season, crop } }

// The fourth evening of an idle season.
pub fn fourth_evening() -> Season {
  var season = after_catching(none, 0)
  for _ in 0..3 { season = after_catching(season, 0) }
  season
}

// An idle day's evening on Grandmother's Steps, as if it had left only this many weeds in each
// terrace.
pub fn after_weeding(season: Season?, left: [Int]) -> Season {
  evening = after_catching(season, 0)
  hillside = Hill.steps.hillside()
  Season {
    ..evening,
    crop: growth.grown(weeded_to(evening.crop_at_dawn, hillside, left), hillside),
  }
}

// Dark has fallen on Mochi and Pearl by the snails in Frog Terrace, and on a ring that's half full.
pub fn with_two_out() -> Season {
  var season = after_catching(none, 60)
  frog = season.hill.hillside().plots[2]
  ringed = season.crop.rice.find_where(rice => frog.covers(rice.at)) else panic("no rice")
  for _ in 0..96 { season.crop.rice[ringed].patch.endure(4) }
  place = season.crop.beds[2].spot.vector() + Vector { x: -55.0 }
  season.flock = with_strays(season.flock, ["Mochi", "Pearl"], place, season.crop)
  season
}

// A first evening, on which this many ducks are sleeping out round the snails of one terrace.
pub fn sleeping_out(hill: Hill, count: Size, terrace: Int, spacing: Vector) -> Season {
  season = after_catching(none, 0, hill: hill)
  Season { ..season, flock: with_sleepers(season.flock, count, season.crop.beds[terrace], spacing) }
}

test "a season of calling home at once chokes every terrace, and no rice grows or falls" {
  first = Day(:steps)
  var season: Season? = none
  for seconds in [90, 81, 72, 63, 54] {
    dawn = tomorrow(season)
    expect Day.from(dawn).seconds_left() == seconds
    expect first.crop.weeds.all(weed => dawn.crop.weeds.has(weed))
    if season is none {
      expect (dawn.crop, dawn.flock) == (first.crop, first.flock)
    } else {
      expect first.hillside.terraces().all(terrace => weeds_left(terrace, dawn.crop) == 50)
    }

    season = after(season, idle_day(dawn))
    expect season?.crop.rice == first.crop.rice
  }

  expect dawn_after(season, :steps) is none
}

test "a day isn't counted before it ends, nor twice, nor in another season, nor if it's single" {
  first = idle_day(tomorrow(none))
  expect with_day(none, Day.from(first.dawn)) is none
  expect with_day(none, idle_day(Day(:steps).dawn)) is none

  season = after_catching(none, 20)
  second = idle_day(tomorrow(season))
  expect with_day(season, first) is none and with_day(none, second) is none
  expect with_day(after(season, second), second) is none
  expect with_day(after_catching(none, 0, hill: :heron), second) is none

  // This day began without the new duck, so counting it would lose one.
  var hatched = copy season
  hatched.hatch()
  expect with_day(hatched, second) is none
}

// Keeps the flock among the snails in Long Terrace until dark, moving it on to fresh rice at the
// last moment.
pub fn day_left_out(dawn: Dawn) -> Day {
  var day = Day.from(dawn)
  snails = day.crop.beds[3].spot.vector()
  for _ in 0..480 { day.advance(Controls { aim: Vector { x: 450.0, y: 660.0 } }) }
  day.call_home()
  while day.phase() != :night {
    day.advance(Controls {
      aim: if day.seconds_left() > 4 { snails } else { snails - Vector { x: 100.0 } },
    })
  }

  day
}

test "ducks that are out at dark wake where they were, with their memories, and no warning" {
  day = day_left_out(tomorrow(none))
  expect day.crop.rice.any(rice => rice.patch.is_warning()) and rice_standing(day.crop).part < 264
  expect day.flock.out.any(duck => not duck.snail_spots.is_empty())
  season = after(none, day)
  expect season.snails == day.crop.beds[3].eaten and season.snails > 0

  next = Day.from(tomorrow(season))
  expect next.flock.out.map(duck => (duck.name(), duck.temper, duck.at, duck.snail_spots))
    == day.flock.out.map(duck => (duck.name(), duck.temper, duck.at, duck.snail_spots))
  expect next.crop.rice.map(rice => (rice.patch.standing, rice.patch.is_warning()))
    == day.crop.rice.map(rice => (rice.patch.standing, false))
  expect (next.keeper, next.flag) == (Day(:steps).keeper, Day(:steps).flag)

  later = day_left_out(next.dawn)
  expect after(season, later).snails == season.snails + later.crop.beds[3].eaten
}

test "two ducks that sleep out remember just the beds that they did, and so do those at home" {
  season = with_two_out()
  expect season.crop.rice.any(rice => rice.patch.warned_ticks() == 60)
  dawn = tomorrow(season)
  frog_bed = season.crop.beds[2].spot
  expect dawn.flock.out.map(duck => duck.snail_spots) == [[frog_bed], [frog_bed]]
  expect dawn.flock.home.all(duck => duck.snail_spots.is_empty())
  expect dawn.crop.rice.all(rice => not rice.patch.is_warning())
}

test "62 snails make three eggs, of which two hatch that evening and one the next" {
  var season = after_catching(none, 19)
  season.hatch()
  expect (season.eggs(), season.hatchlings) == (0, 0)
  season = after_catching(season, 43)
  expect season.eggs() == 3
  for _ in 0..3 { season.hatch() }
  expect (season.eggs(), season.hatchlings, season.flock.size) == (1, 2, 12)

  ducks = tomorrow(season).flock.home
  expect ducks.size == 14 and Set.of(ducks.map(duck => duck.name())).size == 14
  expect ducks[12..].map(duck => (duck.temper, duck.snail_spots.size))
    == [(Temper.bold, 0), (Temper.shy, 0)]

  season = after_catching(season, 0)
  season.hatch()
  expect (season.eggs(), season.hatchlings, season.flock.size) == (0, 1, 14)
}

test "no egg hatches while a duck is out, or on the last evening" {
  var season = after_catching(none, 200)
  season = after(season, day_left_out(tomorrow(season)))
  season.hatch()
  expect season.hatchlings == 0 and season.obstacle_to_hatching() == :ducks_out

  season = after_catching(none, 200)
  for _ in 0..4 { season = after_catching(season, 0) }
  season.hatch()
  expect season.hatchlings == 0 and season.eggs() == 10
}
