import ../testing/samples { weeded_to }
import ./hills { Hill }
import ./tally { crop_in }

const steps = Hill.steps.hillside()

test "rice grows where five weeds or fewer are left, and each weed that's left sprouts another" {
  evening = grown(weeded_to(Crop(steps), steps, [0, 5, 6, 16]), steps)
  dawn = overnight(evening, steps, 1)
  for index, terrace in steps.terraces() {
    crop = crop_in(terrace, dawn)
    expect crop.rice.all(rice => rice.stage == [1, 1, 0, 0][index])
    expect crop.weeds.size == [20, 30, 32, 50][index]
  }
}

test "overnight, a nibbled weed is whole again, and the snails are back" {
  var crop = Crop(steps)
  crop.weeds[0].toughness = 1
  crop.beds[2] = SnailBed { ..crop.beds[2], snails: 0, eaten: 9 }
  dawn = overnight(crop, steps, 1)
  expect dawn.weeds[0] == Crop(steps).weeds[0] and dawn.beds == Crop(steps).beds
}

type Left = Int where 0 <= it <= 50

test "however a season is weeded, every sprout comes up in the water, new and in the clear" (
  hill: Hill,
  plan: [Left; 4],
) {
  hillside = hill.hillside()
  var dawn = Crop(hillside), seen = dawn.weeds.map(weed => weed.at)
  for night in 1..=4 {
    left = List.filled_by(9, terrace => Int(plan[(night + terrace) % 4]))
    evening = weeded_to(dawn, hillside, left)
    dawn = overnight(evening, hillside, night)
    expect dawn.weeds.size == hillside.terraces().sum(terrace => Int(weeds_left(terrace, dawn)))
    for terrace in hillside.terraces() {
      kept = crop_in(terrace, evening).weeds.filter(weed => weed.eaten_at is none)
      weeds = crop_in(terrace, dawn).weeds
      expect weeds.size == min(kept.size * 2 + 20, 50) and weeds[..kept.size] == kept
      for sprout in weeds[kept.size..] {
        expect terrace.water().covers(sprout.at) and not seen.has(sprout.at)
        expect weeds.count(weed => weed.at.distance_to(sprout.at) < 12.0) == 1
        seen.push(sprout.at)
      }
    }
  }
}

// Twenty weeds that were strewn evenly would have about two each this near.
test "sprouts come up in thickets" {
  hillside = each(Hill.steps, Hill.heron, Hill.clouds).hillside()
  weeds = overnight(Crop {}, hillside, each(1..5)).weeds
  neighbors = weeds.sum(weed => weeds.count(other => other.at.is_within(35.0, weed.at)) - 1)
  expect neighbors > weeds.size * 3
}
