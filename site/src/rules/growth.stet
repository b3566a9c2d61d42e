// What becomes of the crop between the days of a season: the rice grows, and so do the weeds.
import random { Rng }
import ./crop { Crop, Rice, SnailBed, Weed, has_room_for_weed, thicket_middle, weed_spacing }
import ./hillside { Area, Hillside, Plot }
import ./vector { Vector }

// Rice grows in a terrace that has no more weeds than this.
pub const most_weeds_to_grow = 5

const fewest_sprouts = 20
const most_weeds = 50
const weeds_per_thicket = 10

pub fn weeds_left(terrace: Plot, crop: Crop) -> Size {
  crop.weeds.count(weed => weed.is_growing() and terrace.covers(weed.at))
}

pub fn is_clean(terrace: Plot, crop: Crop) -> Bool {
  claim result == (crop.weeds.count(weed => weed.eaten_at is none and terrace.covers(weed.at)) <= 5)

  weeds_left(terrace, crop) <= most_weeds_to_grow
}

pub fn clean_terraces(hillside: Hillside, crop: Crop) -> List<Plot> {
  hillside.terraces().filter(terrace => is_clean(terrace, crop))
}

// The crop once its day has ended.
pub fn grown(crop: Crop, hillside: Hillside) -> Crop {
  claim identical(result, Crop { ..crop, rice: result.rice }) and result.rice.size == crop.rice.size
  claim every index, rice in crop.rice {
    identical(result.rice[index].at, rice.at) and result.rice[index].patch == rice.patch
  }

  // Rice grows one stage just where its terrace is clean.
  claim every index, rice in crop.rice {
    result.rice[index].stage
      == rice.stage + (if is_in_clean_terrace(rice, hillside, crop) { 1 } else { 0 })
  }

  clean = clean_terraces(hillside, crop)
  Crop {
    ..crop,
    rice: crop.rice.map(rice => {
      if clean.any(terrace => terrace.covers(rice.at)) {
        Rice { ..rice, stage: rice.stage + 1 }
      } else {
        rice
      }
    }),
  }
}

spec fn is_in_clean_terrace(rice: Rice, hillside: Hillside, crop: Crop) -> Bool {
  any terrace in hillside.terraces() { terrace.covers(rice.at) and is_clean(terrace, crop) }
}

// The crop after a season's `night`, counting from 1. That alone seeds the new weeds, so they come
// up in the same places however often the night is worked out.
pub fn overnight(crop: Crop, hillside: Hillside, night: Int) -> Crop {
  claim identical(result.rice, crop.rice)
  claim result.beds == crop.beds.map(bed => SnailBed { spot: bed.spot, snails: 4, eaten: 0 })

  var weeds = List<Weed>()
  for index, terrace in hillside.terraces() {
    var rng = random.stream(hillside.plots.size * 100 + night, index)
    kept = crop.weeds.filter(weed => weed.is_growing() and terrace.covers(weed.at))
    weeds.append(with_sprouts(kept, terrace.water(), edit rng))
  }

  Crop { rice: crop.rice, weeds, beds: crop.beds.map(bed => SnailBed { spot: bed.spot }) }
}

// A terrace's weeds at dawn, given those that it kept.
fn with_sprouts(kept: [Weed], water: Area, edit rng: Rng) -> List<Weed> {
  claim result.size == max(min(kept.size + 20 + kept.size, 50), kept.size)
  claim every index, weed in kept { identical(result[index].at, weed.at) }
  claim every weed in result { weed.eaten_at is none and weed.toughness == 42 }

  var weeds = kept.map(weed => Weed { at: weed.at })
  sprouts = min(fewest_sprouts + kept.size, most_weeds - kept.size)
  thickets = sprouts.ceil_div(weeds_per_thicket)
  var middles = List<Vector>()
  for thicket in 0..thickets {
    middles.push(thicket_middle(water, thicket, thickets, edit rng))
  }

  for sprout in 0..sprouts {
    at = open_place_near(middles[sprout % thickets], water, weeds, edit rng)
    weeds.push(Weed { at })
  }

  weeds
}

// Every sprout has to come up, so in a full thicket it looks further out, and settles for a little
// less room each time.
fn open_place_near(middle: Vector, water: Area, weeds: [Weed], edit rng: Rng) -> Vector {
  var spread = 16.0, spacing = weed_spacing
  loop {
    at = middle + Vector { x: rng.normal() * 1.25, y: rng.normal() } * spread
    if has_room_for_weed(water, weeds, at, spacing) { return at }
    spread = min(spread + 0.5, water.height())
    spacing *= 0.9999
  }
}
