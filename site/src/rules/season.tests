import ../testing/samples {
  after, after_idling, day_left_out, idle_day, idle_evening, tomorrow, with_two_out,
}
import ./duck { Temper }
import ./growth { weeds_left }
import ./tally { rice_standing }

// Only this module may set a season's fields, so testing/samples.tests does it through these.
pub fn with_crop(season: Season, crop: Crop) -> Season { Season { ..season, crop } }
pub fn with_flock(season: Season, flock: Flock) -> Season { Season { ..season, flock } }
pub fn with_snails(season: Season, snails: Size) -> Season { Season { ..season, snails } }

test "a season of calling home at once chokes every terrace, and no rice grows or falls" {
  first = Day(:steps)
  var season: Season? = none
  for seconds in [90, 81, 72, 63, 54] {
    dawn = tomorrow(season)
    expect Day.from(dawn).seconds_left() == seconds
    expect first.crop.weeds.all(weed => dawn.crop.weeds.has(weed))
    if season is none {
      expect (dawn.crop, dawn.flock) == (first.crop, first.flock)
    } else {
      expect first.hillside.terraces().all(terrace => weeds_left(terrace, dawn.crop) == 50)
    }

    season = after(season, idle_day(dawn))
    expect season?.crop.rice == first.crop.rice
  }

  expect dawn_after(season, :steps) is none
}

test "a day isn't counted before it ends, nor twice, nor in another season, nor if it's single" {
  first = idle_day(tomorrow(none))
  expect with_day(none, Day.from(first.dawn)) is none
  expect with_day(none, idle_day(Day(:steps).dawn)) is none

  season = idle_evening(snails: 20)
  second = idle_day(tomorrow(season))
  expect with_day(season, first) is none and with_day(none, second) is none
  expect with_day(after(season, second), second) is none
  expect with_day(idle_evening(hill: :heron), second) is none

  // This day began without the new duck, so counting it would lose one.
  var hatched = copy season
  hatched.hatch()
  expect with_day(hatched, second) is none
}

test "ducks that are out at dark wake where they were, with their memories, and no warning" {
  day = day_left_out(tomorrow(none))
  expect day.crop.rice.any(rice => rice.patch.is_warning()) and rice_standing(day.crop).part < 264
  expect day.flock.out.any(duck => not duck.snail_spots.is_empty())
  season = after(none, day)
  expect season.snails == day.crop.beds[3].eaten and season.snails > 0

  next = Day.from(tomorrow(season))
  expect next.flock.out.map(duck => (duck.name(), duck.temper, duck.at, duck.snail_spots))
    == day.flock.out.map(duck => (duck.name(), duck.temper, duck.at, duck.snail_spots))
  expect next.crop.rice.map(rice => (rice.patch.standing, rice.patch.is_warning()))
    == day.crop.rice.map(rice => (rice.patch.standing, false))
  expect (next.keeper, next.flag) == (Day(:steps).keeper, Day(:steps).flag)

  later = day_left_out(next.dawn)
  expect after(season, later).snails == season.snails + later.crop.beds[3].eaten
}

test "two ducks that sleep out remember just the beds that they did, and so do those at home" {
  season = with_two_out()
  expect season.crop.rice.any(rice => rice.patch.warned_ticks() == 60)
  dawn = tomorrow(season)
  frog_bed = season.crop.beds[2].spot
  expect dawn.flock.out.map(duck => duck.snail_spots) == [[frog_bed], [frog_bed]]
  expect dawn.flock.home.all(duck => duck.snail_spots.is_empty())
  expect dawn.crop.rice.all(rice => not rice.patch.is_warning())
}

test "62 snails make three eggs, of which two hatch that evening and one the next" {
  var season = idle_evening(snails: 19)
  season.hatch()
  expect (season.eggs(), season.hatchlings) == (0, 0)
  season = after_idling(season, snails: 43)
  expect season.eggs() == 3
  for _ in 0..3 { season.hatch() }
  expect (season.eggs(), season.hatchlings, season.flock.size) == (1, 2, 12)

  ducks = tomorrow(season).flock.home
  expect ducks.size == 14 and Set.of(ducks.map(duck => duck.name())).size == 14
  expect ducks[12..].map(duck => (duck.temper, duck.snail_spots.size))
    == [(Temper.bold, 0), (Temper.shy, 0)]

  season = after_idling(season)
  season.hatch()
  expect (season.eggs(), season.hatchlings, season.flock.size) == (0, 1, 14)
}

test "no egg hatches while a duck is out, or on the last evening" {
  var season = idle_evening(snails: 200)
  season = after(season, day_left_out(tomorrow(season)))
  season.hatch()
  expect season.hatchlings == 0 and season.obstacle_to_hatching() == :ducks_out

  season = idle_evening(date: 5, snails: 200)
  season.hatch()
  expect season.hatchlings == 0 and season.eggs() == 10
}
