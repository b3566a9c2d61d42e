import ../testing/samples { after }
import ./harvest { stars_for, yield_of }
import ./season { Season, dawn_after }
import ./tally { score_of }

test "three stars can be won on every hillside" {
  var day = Day(each(Hill.steps, Hill.heron, Hill.clouds))
  while day.phase() != :night { work(edit day) }
  expect score_of(day).stars() == 3
}

// The season after the old hand has worked its next day.
fn after_working(season: Season?, hill: Hill) -> Season {
  var day = Day.from(dawn_after(season, hill) else panic("the season is over"))
  while day.phase() != :night { work(edit day) }
  after(season, day)
}

test "a three-star harvest can be won on every hillside, with or without hatching eggs" {
  set_time_limit(2m)
  (hill, eggs_an_evening) = (each(Hill.steps, Hill.heron, Hill.clouds), each(0, 2))
  var season = after_working(none, hill)
  while not season.is_over() {
    for _ in 0..eggs_an_evening { season.hatch() }
    season = after_working(season, hill)
  }

  expect stars_for(yield_of(season.crop).percent()) == 3
  expect (season.flock.size > hill.ducks) == (eggs_an_evening > 0)
}

test "a flag that only jumps from thicket to thicket flattens too much rice" {
  var day = Day(:heron), controls = Controls {}
  while day.phase() == :daylight {
    if day.tick % 300 == 0 {
      controls = Controls { ..controls_for(day), is_flapping: false }
    }

    if controls.aim is some(aim) {
      controls.walk = walk_toward(day.hillside, day.keeper.spot, aim)
    }

    day.advance(controls)
  }

  expect not score_of(day).is_spared()
}
