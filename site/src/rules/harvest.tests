import ../testing/samples { fair_crop }
import ./tally { crop_in }

const steps = Hill.steps.hillside()

test "each terrace yields its standing plants times its stage" {
  crop = fair_crop()
  expect steps.terraces().map(terrace => yield_of(crop_in(terrace, crop)).part)
    == [350, 224, 250, 240]
  expect yield_of(crop) == Share { part: 1064, whole: 1320 }
  expect yield_of(crop).percent() == 80 and stars_for(80) == 2
}

test "a harvest is rounded down before its stars are counted" {
  expect [0, 791, 792, 989, 990, 1187, 1188, 1320].map(part => {
    stars_for(Share { part, whole: 1320 }.percent())
  }) == [0, 0, 1, 1, 2, 2, 3, 3]
}

test "a poorer harvest leaves the best as it was" {
  var bests = Harvests {}
  bests.offer(:heron, 0)
  bests.offer(:steps, 80)
  bests.offer(:steps, 70)
  expect Hill.all.map(hill => bests.on(hill)) == [some(80), some(0), none]
}
