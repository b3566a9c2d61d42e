import ./crop { Rice }
import ./rice { Patch }
import ./tally { crop_in }

const steps = Hill.steps.hillside()

// Grandmother's Steps, with 70, 56, 50 and 80 plants standing, at stages 5, 4, 5 and 3.
pub fn fair_crop() -> Crop {
  var crop = Crop { ..Crop(steps), rice: [] }
  for index, terrace in steps.terraces() {
    (trampled, stage) = ([1, 0, 3, 0][index], [5, 4, 5, 3][index])
    for place, rice in crop_in(terrace, Crop(steps)).rice {
      patch = Patch(standing: if place < trampled { 2 } else { 4 })
      crop.rice.push(Rice { at: rice.at, patch, stage })
    }
  }

  crop
}

test "each terrace yields its standing plants times its stage" {
  crop = fair_crop()
  expect steps.terraces().map(terrace => yield_of(crop_in(terrace, crop)).part)
    == [350, 224, 250, 240]
  expect yield_of(crop) == Share { part: 1064, whole: 1320 }
  expect yield_of(crop).percent() == 80 and stars_for(80) == 2
}

test "a harvest is rounded down before its stars are counted" {
  expect [0, 791, 792, 989, 990, 1187, 1188, 1320].map(part => {
    stars_for(Share { part, whole: 1320 }.percent())
  }) == [0, 0, 1, 1, 2, 2, 3, 3]
}

test "a poorer harvest leaves the best as it was" {
  var bests = Harvests {}
  bests.offer(:heron, 0)
  bests.offer(:steps, 80)
  bests.offer(:steps, 70)
  expect Hill.all.map(hill => bests.on(hill)) == [some(80), some(0), none]
}
