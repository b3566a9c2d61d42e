import ./crop { Rice, SnailBed, Weed }
import ./rice { Patch }
import ./vector { Spot, Vector }

expect Share { part: 199, whole: 200 }.percent() == 99

test "each terrace is tallied by itself" {
  var trampled = Patch()
  for _ in 0..186 { trampled.endure(4) }
  (here, there) = (Vector { x: 50.0, y: 50.0 }, Vector { x: 150.0, y: 50.0 })
  crop = Crop {
    rice: [
      Rice { at: here, patch: trampled },
      Rice { at: here, patch: Patch() },
      Rice { at: there, patch: Patch() },
    ],
    weeds: [
      Weed { at: here, eaten_at: 0 },
      Weed { at: here },
      Weed { at: here },
      Weed { at: there },
    ],
    beds: [50, 150].map(x => SnailBed { spot: Spot { x, y: 50 }, eaten: x / 25 }),
  }

  first = crop_in(Plot { name: "First", left: 0, right: 100, top: 0, bottom: 100 }, crop)
  expect weeds_eaten(first) == Share { part: 1, whole: 3 } and weeds_eaten(crop).percent() == 25
  expect rice_standing(first) == Share { part: 7, whole: 8 } and rice_standing(crop).percent() == 91
  expect snails_eaten(first) == 2 and snails_eaten(crop) == 8
}

fn stars_for(weeds_percent: Int, rice_percent: Int, ducks_out: Int) -> Int {
  Score { weeds_percent, rice_percent, ducks_out }.stars()
}

test "the weeding earns the first star, and the others count only with it" {
  expect stars_for(79, 100, 0) == 0
  expect stars_for(80, 94, 1) == 1
  expect stars_for(80, 95, 1) == 2 and stars_for(80, 94, 0) == 2
  expect stars_for(80, 95, 0) == 3
}
