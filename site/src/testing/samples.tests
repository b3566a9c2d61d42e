// Days, crops and seasons for a test to start from, made by the rules alone.
import ../rules/crop { Crop, Rice, Weed }
import ../rules/dawn { Date, Dawn }
import ../rules/day { Controls, Day }
import ../rules/flock { with_sleepers, with_strays }
import ../rules/growth { grown }
import ../rules/hills { Hill }
import ../rules/hillside { Hillside }
import ../rules/rice { Patch }
import ../rules/season { Season, dawn_after, with_crop, with_day, with_flock, with_snails }
import ../rules/tally { crop_in }
import ../rules/vector { Vector }

const steps = Hill.steps.hillside()

// Calls home at once, and lets the day run out.
pub fn idle_day(dawn: Dawn) -> Day {
  var day = Day.from(dawn)
  day.call_home()
  while day.phase() != :night { day.advance(Controls {}) }
  day
}

// Keeps the flock among the snails in Long Terrace until dark, moving it on to fresh rice at the
// last moment.
pub fn day_left_out(dawn: Dawn) -> Day {
  var day = Day.from(dawn)
  snails = day.crop.beds[3].spot.vector()
  for _ in 0..480 { day.advance(Controls { aim: Vector { x: 450.0, y: 660.0 } }) }
  day.call_home()
  while day.phase() != :night {
    day.advance(Controls {
      aim: if day.seconds_left() > 4 { snails } else { snails - Vector { x: 100.0 } },
    })
  }

  day
}

// Eats all but the first few weeds in each terrace.
pub fn weeded_to(crop: Crop, hillside: Hillside, left: [Int]) -> Crop {
  var weeds = List<Weed>()
  for index, terrace in hillside.terraces() {
    for place, weed in crop_in(terrace, crop).weeds {
      weeds.push(if place < left[index] { weed } else { Weed { ..weed, eaten_at: 0 } })
    }
  }

  Crop { ..crop, weeds }
}

// Grandmother's Steps, with 70, 56, 50 and 80 plants standing, at stages 5, 4, 5 and 3.
pub fn fair_crop() -> Crop {
  var crop = Crop { ..Crop(steps), rice: [] }
  for index, terrace in steps.terraces() {
    (trampled, stage) = ([1, 0, 3, 0][index], [5, 4, 5, 3][index])
    for place, rice in crop_in(terrace, Crop(steps)).rice {
      patch = Patch(standing: if place < trampled { 2 } else { 4 })
      crop.rice.push(Rice { at: rice.at, patch, stage })
    }
  }

  crop
}

pub fn tomorrow(season: Season?, hill: Hill = :steps) -> Dawn {
  dawn_after(season, hill) else panic("the season is over")
}

pub fn after(season: Season?, day: Day) -> Season {
  with_day(season, day) else panic("the day wasn't counted")
}

// The next evening after an idle day, but as if the flock had caught this many snails in it.
pub fn after_idling(season: Season?, snails: Size = 0, hill: Hill = :steps) -> Season {
  evening = after(season, idle_day(tomorrow(season, hill: hill)))
  with_snails(evening, evening.snails + snails)
}

// An evening of a season whose days have all been idle, but as if it had caught this many snails.
pub fn idle_evening(date: Date = 1, snails: Size = 0, hill: Hill = :steps) -> Season {
  var season = after_idling(none, snails: snails, hill: hill)
  for _ in 1..date { season = after_idling(season) }
  season
}

// An idle day's evening on Grandmother's Steps, as if it had left only this many weeds in each
// terrace.
pub fn after_weeding(season: Season?, left: [Int]) -> Season {
  evening = after_idling(season)
  with_crop(evening, grown(weeded_to(evening.crop_at_dawn, steps, left), steps))
}

// A fourth evening with all of the rice standing, at these stages in the four terraces.
pub fn nearly_ripe(stages: [Int]) -> Season {
  season = idle_evening(date: 4)
  rice = season.crop.rice.map(rice => {
    terrace = season.hill.hillside().terraces().find_where(terrace => terrace.covers(rice.at))
    Rice { ..rice, stage: stages[terrace else panic("no terrace")] }
  })

  with_crop(season, Crop { ..season.crop, rice })
}

// Dark has fallen on Mochi and Pearl by the snails in Frog Terrace, and on a ring that's half full.
pub fn with_two_out() -> Season {
  season = idle_evening(snails: 60)
  var crop = copy season.crop
  ringed = crop.rice.find_where(rice => steps.plots[2].covers(rice.at)) else panic("no rice")
  for _ in 0..96 { crop.rice[ringed].patch.endure(4) }
  place = crop.beds[2].spot.vector() + Vector { x: -55.0 }
  with_flock(with_crop(season, crop), with_strays(season.flock, ["Mochi", "Pearl"], place, crop))
}

// A first evening, on which this many ducks are sleeping out round the snails of one terrace.
pub fn sleeping_out(hill: Hill, count: Size, terrace: Int, spacing: Vector) -> Season {
  season = idle_evening(hill: hill)
  with_flock(season, with_sleepers(season.flock, count, season.crop.beds[terrace], spacing))
}
