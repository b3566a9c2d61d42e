import ./day { Controls }
import ./vector { Vector }

test "a day's cues follow its events, and a warning sounds before any rice falls" {
  var day = Day(:steps), heard = List<Cue>()
  while day.phase() != :night {
    is_in_the_rice = 600 < day.tick < 1500
    before = counts_of(day)
    day.advance(Controls {
      aim: Vector { x: if is_in_the_rice { 600.0 } else { 420.0 }, y: 660.0 },
    })

    heard.append(cues_between(before, counts_of(day)))
  }

  expect heard.count(cue => cue is :quack(_)) == 12 and heard.count(cue => cue == :sunset) == 1
  expect heard.any(cue => cue is :weed_eaten(_)) and heard.last() == :counted(12)
  first_fall = heard.find(:rice_fell) else panic("no rice fell")
  expect heard[..first_fall].has(:warning)
}
