// Everything that grows or creeps in the terraces: the rice, the weeds and the snails.
import random { Rng }
import ./hillside { Area, Hillside }
import ./rice { Patch }
import ./vector { Spot, Vector }

// A duck is on a patch if it's this near to the middle of it.
pub const patch_radius = 33.0
const patch_spacing = 48.0

// A weed takes this many ticks of one duck's nibbling.
pub const weed_toughness = 42

// Weeds that are this far apart can all be seen.
pub const weed_spacing = 13.0

pub const snails_per_bed = 4
const snail_return_ticks = 600

// Rice is planted as seedlings, at stage 0, and grows only between the days of a season.
pub const ripe_stage = 5
pub type Stage = Int where 0 <= it <= ripe_stage

pub data Rice { at: Vector, patch: Patch, stage: Stage = 0 }

pub data Weed { at: Vector, toughness: Int = weed_toughness, eaten_at: Int? = none }

pub fn Weed.is_growing(self) -> Bool { @eaten_at is none }

// Whether these are the same weeds as before, and none that was eaten has grown back.
pub spec fn has_no_new_weeds(before: [Weed], after: [Weed]) -> Bool {
  after.size == before.size and every index, weed in before {
    identical(after[index].at, weed.at) and (weed.is_growing() or not after[index].is_growing())
  }
}

pub data SnailBed { spot: Spot, snails: Int = snails_per_bed, eaten: Size = 0 }

// Whether these are the same beds as before, with no more snails in any of them.
pub spec fn has_no_new_snails(before: [SnailBed], after: [SnailBed]) -> Bool {
  after.size == before.size and every index, bed in before {
    after[index].spot == bed.spot and after[index].snails <= bed.snails
  }
}

pub data Crop { rice: List<Rice> = [], weeds: List<Weed> = [], beds: List<SnailBed> = [] }

// A hillside is sown the same way every day, so that one day's work can be compared with another's.
pub fn Crop.new(hillside: Hillside) -> Crop {
  claim every rice in result.rice { rice.patch == Patch() }

  var crop = Crop {}, rng = random.new(hillside.plots.size)
  for terrace in hillside.terraces() {
    water = terrace.water()
    crop.rice.append(planted_rows(water))
    crop.weeds.append(thickets(water, edit rng))
    bed = water.at(0.15 + 0.7 * rng.float(), 0.5)
    crop.beds.push(SnailBed { spot: Spot { x: bed.x.to_int_clamped(), y: bed.y.to_int_clamped() } })
  }

  crop
}

fn planted_rows(water: Area) -> List<Rice> {
  columns = (water.width() / patch_spacing).to_int_clamped(1, 100)
  var rice = List<Rice>()
  for down in [0.26, 0.76] {
    for column in 0..columns {
      rice.push(Rice { at: water.at((F64(column) + 0.5) / F64(columns), down), patch: Patch() })
    }
  }

  rice
}

// Weeds grow in thickets, which tempt a flock to stay in one place for too long.
fn thickets(water: Area, edit rng: Rng) -> List<Weed> {
  count = (water.width() / 110.0).round().to_int_clamped(1, 100)
  var weeds = List<Weed>()
  for thicket in 0..count {
    middle = thicket_middle(water, thicket, count, edit rng)
    for _ in 0..12 {
      at = middle + Vector { x: rng.normal() * 28.0, y: rng.normal() * 22.0 }
      if has_room_for_weed(water, weeds, at, weed_spacing) { weeds.push(Weed { at }) }
    }
  }

  weeds
}

// Each of `count` thickets is somewhere in its own stretch of the water.
pub fn thicket_middle(water: Area, thicket: Int, count: Int, edit rng: Rng) -> Vector {
  water.at((F64(thicket) + 0.2 + 0.6 * rng.float()) / F64(count), 0.2 + 0.6 * rng.float())
}

pub fn has_room_for_weed(water: Area, weeds: [Weed], at: Vector, spacing: F64) -> Bool {
  water.covers(at + Vector { y: -4.0 })
    and water.covers(at + Vector { y: 4.0 })
    and not weeds.any(weed => weed.at.is_within(spacing, at))
}

// How many of these ducks are on the patch.
pub fn Rice.ducks_on(self, ducks: [Vector]) -> Size {
  claim result == ducks.count(duck => duck.is_within(33.0, @at))

  ducks.count(duck => duck.is_within(patch_radius, @at))
}

// Where the ducks that were out stood at one tick.
pub data Footing { ducks: List<Vector> }

// How many ducks were on the patch at each tick, given where they all were.
pub spec fn Rice.crowds_along(self, trail: [Footing]) -> [Int] {
  claim every ducks in result { 0 <= ducks <= Int.max_value() }

  trail.map(footing => Int(@ducks_on(footing.ducks)))
}

// The rice lives through one tick, with ducks at these places.
pub fn Crop.bear(edit self, ducks: [Vector]) {
  claim identical(self, Crop { ..old self, rice: @rice }) and @rice.size == old @rice.size
  claim every index, before in old @rice {
    identical(@rice[index], Rice { ..before, patch: before.patch.enduring(before.ducks_on(ducks)) })
  }

  for edit rice in @rice { rice.patch.endure(rice.ducks_on(ducks)) }
}

// Snails creep back to their beds, so it pays a duck to remember them.
pub fn Crop.let_snails_return(edit self, tick: Int) {
  claim @beds == beds_at(tick, old @beds)

  if tick % snail_return_ticks != 0 { return }
  for edit bed in @beds { bed.snails = min(bed.snails + 1, snails_per_bed) }
}

// The beds as the ducks find them in this tick: every ten seconds, each has gained a snail.
pub spec fn beds_at(tick: Int, beds: [SnailBed]) -> [SnailBed] {
  if tick % 600 != 0 { return beds }
  beds.map(bed => SnailBed { ..bed, snails: min(bed.snails + 1, 4) })
}
