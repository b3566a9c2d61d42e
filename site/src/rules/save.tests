import ../testing/samples { after, day_left_out, idle_evening, tomorrow }
import ./dawn { Dawn }
import ./day { Controls }
import ./duck { Temper }
import ./flock { Flock }
import ./old_hand
import ./vector { Spot, Vector }

fn reopened(save: Save, hill: Hill) -> Save {
  read_save(hill, json.encode(save)) else panic("unreadable")
}

type Seconds = Int where 0 <= it <= 20

// How a day goes: the old hand works for a while, and at dusk goes on or leaves the flag somewhere.
data Turn { seconds: Seconds, flag_at_dusk: (i8, i8)?, eggs: u8 }

fn play(dawn: Dawn, turn: Turn) -> Day {
  var day = Day.from(dawn)
  for _ in 0..turn.seconds * 60 { old_hand.work(edit day) }
  day.call_home()
  aim = turn.flag_at_dusk.map(((x, y)) => day.flag.at + Vector { x: F64(x), y: F64(y) })
  while day.phase() != :night {
    day.advance(if aim is none { old_hand.controls_for(day) } else { Controls { aim } })
  }

  day
}

// Each duck's name, temper and memories, and where it is if it's out.
fn roll_of(flock: Flock) -> List<(Text, Temper, List<Spot>, Vector?)> {
  flock.home.map(duck => ("{duck.name()}", duck.temper, duck.snail_spots, none))
    + flock.out.map(duck => ("{duck.name()}", duck.temper, duck.snail_spots, some(duck.at)))
}

test "any season reads back as it was saved, and its nights cost no plant, duck or memory" (
  hill: Hill,
  turns: [Turn; 5],
) {
  set_time_limit(4m)
  var save = Save {}, snails = 0, last: Day? = none
  for turn in turns {
    dawn = tomorrow(save.season, hill: hill)
    expect tomorrow(reopened(save, hill).season, hill: hill) == dawn
    if last is some(before) {
      expect roll_of(before.flock).all(duck => roll_of(dawn.flock).has(duck))
      expect dawn.crop.rice.map(rice => rice.patch.standing)
        == before.crop.rice.map(rice => rice.patch.standing)
    }

    day = play(dawn, turn)
    expect save.record(day) and not save.record(day)
    for _ in 0..turn.eggs { save.hatch() }
    expect reopened(save, hill) == save

    snails += day.crop.beds.sum(bed => Int(bed.eaten))
    season = save.season else panic("no season")
    expect season.eggs() + season.hatchlings + day.flock.size - hill.ducks == snails / 20
    last = day
  }
}

test "a save that's nonsense, or that doesn't fit its hillside, can't be read" {
  first = idle_evening(snails: 20)
  text = json.encode(Save { season: after(first, day_left_out(tomorrow(first))) })
  expect read_save(:steps, text) is not none and read_save(:heron, text) is none
  for nonsense in ["", "ducks", "[]", `{"season":7}`, `{"season":{}}`, text[..text.size - 1]] {
    expect read_save(:steps, nonsense) is none
  }

  for (right, wrong) in [
    (`"date":2`, `"date":6`),
    (`"stage":0`, `"stage":3`),
    (`"standing":4`, `"standing":5`),
    (`"size":12`, `"size":13`),
    (`"number":3,`, `"number":4,`),
    (`"hatchlings":0`, `"hatchlings":1`),
    (`"toughness":42`, `"toughness":4200`),
    (`"snails":4,`, `"snails":4000000000,`),
    (`"eaten":0`, `"eaten":72057594037927935`),
    (`"at":{"x":`, `"at":{"x":9`),
  ] {
    expect (wrong, text.contains(right), read_save(:steps, text.replace(right, wrong)))
      == (wrong, true, none)
  }
}
