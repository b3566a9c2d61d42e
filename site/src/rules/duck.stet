// A duck: what it remembers, how it eats and how it moves. How it decides is in steering.stet.
import json { Json }
import ./crop { Crop, SnailBed, Weed, has_no_new_snails, has_no_new_weeds }
import ./hillside { Hillside }
import ./vector { Spot, Vector }

// Speeds are in units a tick. `lead` is how far ahead of a moving flag a duck aims, in ticks,
// `space` is the room that it wants, and `clinginess` is how much it's drawn to its neighbors.
pub table Temper | speed: F64 | lead: F64 | space: F64 | clinginess: F64 {
  bold           | 1.75       | 60.0      | 36.0       | 0.05
  steady         | 1.5        | 10.0      | 29.0       | 0.25
  shy            | 1.4        | -15.0     | 21.0       | 0.55
}

const names: List<Text> = [
  "Captain", "Mochi", "Ginger", "Pearl", "Rascal", "Barley", "Pepper", "Tofu",
  "Peanut", "Lotus", "Bandit", "Miso", "Thunder", "Cloud", "Biscuit", "Jasmine",
  "Admiral", "Sesame", "Chili", "Dumpling", "Mango", "Whisper", "Scout", "Toffee",
  "Pip", "Sprout", "Button", "Noodle", "Pebble", "Lychee", "Puddle", "Bean",
]

const snail_sight = 60.0
const bill_reach = 13.0
const bed_radius = 22.0

// A duck dabbles in a snail bed for this long, and then thinks of other things for a while.
const dabbling_ticks = 80
const contented_ticks = 1100

pub type Duck {
  pub readonly number: Size,
  pub readonly temper: Temper,
  pub at: Vector,
  pub readonly velocity: Vector = Vector {},
  // Which way the duck last went, which it goes on facing when it stops.
  pub readonly heading: Vector = Vector { x: 1.0 },
  pub readonly snail_spots: List<Spot> = [],
  pub readonly is_feeding: Bool = false,
  pub readonly weeds_eaten: Int = 0,
  contented_for: Int = 0,
  dabbled_for: Int = 0,
}

pub Duck is Json

pub fn Duck.new(number: Size, temper: Temper, at: Vector) -> Duck { Duck { number, temper, at } }

// The duck after a night's sleep at this place. It's hungry again, and has eaten nothing yet.
pub fn Duck.waking(self, at: Vector) -> Duck {
  claim is_of_one_mind(self, result) and identical(result.at, at)

  Duck { number: @number, temper: @temper, at, snail_spots: @snail_spots }
}

pub fn Duck.name(self) -> Str { names[@number % names.size] }

fn Duck.sees_snails_in(self, bed: SnailBed) -> Bool {
  bed.snails > 0 and @at.is_within(snail_sight, bed.spot.vector())
}

// Remembers the snails that are in sight. A duck never forgets a bed, even once it's been emptied.
pub fn Duck.look_for_snails(edit self, beds: [SnailBed]) {
  claim every spot: Spot {
    @snail_spots.has(spot)
      == ((old @snail_spots).has(spot)
        or beds.any(bed => bed.spot == spot and old @sees_snails_in(bed)))
  }

  claim has_forgotten_nothing(old self, self) and identical(@at, old @at)
  claim has_noticed_all(old self, self, beds) and has_noticed_only(old self, self, beds)

  for bed in beds {
    if @sees_snails_in(bed) and not @snail_spots.has(bed.spot) { @snail_spots.push(bed.spot) }
  }
}

// Whether `after` is the same duck as `before`, and remembers just what it did.
pub spec fn is_of_one_mind(before: Duck, after: Duck) -> Bool {
  after.number == before.number
    and after.temper == before.temper
    and after.snail_spots == before.snail_spots
}

// Whether `after` is the same duck as `before`, and has lost nothing from its memory.
pub spec fn has_forgotten_nothing(before: Duck, after: Duck) -> Bool {
  after.number == before.number
    and after.temper == before.temper
    and every spot in before.snail_spots { after.snail_spots.has(spot) }
}

// Whether `after` remembers all of these snails that `before` had in sight.
pub spec fn has_noticed_all(before: Duck, after: Duck, beds: [SnailBed]) -> Bool {
  every bed in beds {
    if bed.snails > 0 and before.at.is_within(60.0, bed.spot.vector()) {
      after.snail_spots.has(bed.spot)
    }
  }
}

// Whether all that `after` has learned is of snails that `before` had in sight.
pub spec fn has_noticed_only(before: Duck, after: Duck, beds: [SnailBed]) -> Bool {
  every spot in after.snail_spots {
    before.snail_spots.has(spot)
      or (before.at.is_within(60.0, spot.vector())
        and beds.any(bed => bed.spot == spot and bed.snails > 0))
  }
}

// The remembered bed that the duck would like to go back to, if it's in the mood.
pub fn Duck.craving(self) -> Spot? {
  claim if result is some(spot) { @snail_spots.has(spot) }
  claim (result is none) == (@contented_for > 0 or @snail_spots.is_empty())

  if @contented_for > 0 { return none }
  @snail_spots.min_by(spot => @at.distance_to(spot.vector()))
}

// Eats what's in reach for one tick.
pub fn Duck.feed(edit self, edit crop: Crop, tick: Int) {
  claim is_of_one_mind(old self, self) and identical(@at, old @at)
  claim identical(@velocity, old @velocity) and identical(crop.rice, old crop.rice)
  claim has_no_new_snails(old crop.beds, crop.beds) and has_no_new_weeds(old crop.weeds, crop.weeds)

  @contented_for = max(@contented_for - 1, 0)
  @is_feeding = @dabble(edit crop.beds) or @nibble(edit crop.weeds, tick)
}

fn Duck.dabble(edit self, edit beds: [SnailBed]) -> Bool {
  spot = @craving() else return false
  if not @at.is_within(bed_radius, spot.vector()) { return false }
  @dabbled_for += 1
  if @dabbled_for < dabbling_ticks { return true }

  for edit bed in beds {
    if bed.spot == spot and bed.snails > 0 {
      bed.snails -= 1
      bed.eaten += 1
    }
  }

  // Each duck has its own appetite, so that they don't all turn back at once.
  @contented_for = contented_ticks + @number % 7 * 90
  @dabbled_for = 0
  true
}

fn Duck.nibble(edit self, edit weeds: [Weed], tick: Int) -> Bool {
  found = weeds.find_where(weed => weed.is_growing() and weed.at.is_within(bill_reach, @at))
  edit weed = weeds[found else return false]
  weed.toughness -= 1
  if weed.toughness <= 0 {
    weed.eaten_at = tick
    @weeds_eaten += 1
  }

  true
}

// Goes along `way` for one tick, at full speed if its length is 1 or more. A duck that meets an
// outer bank slides along it.
pub fn Duck.swim(edit self, way: Vector, hillside: Hillside) {
  claim is_of_one_mind(old self, self)

  // A duck dawdles over its food, unless it has had a fright.
  is_dawdling = @is_feeding and way.length() < 2.5
  effort = if is_dawdling { 0.3 } else if hillside.is_water(@at) { 1.0 } else { 0.7 }
  @turn_toward(way.limited_to(1.0) * @temper.speed * effort)
  for move in [@velocity, Vector { x: @velocity.x }, Vector { y: @velocity.y }] {
    if hillside.has_room_for_duck(@at + move) {
      @at += move
      return
    }
  }
}

// What becomes of the duck when it swims, for claims to speak of.
pub fn Duck.swimming(self, way: Vector, hillside: Hillside) -> Duck {
  var duck = self
  duck.swim(way, hillside)
  duck
}

// Walks straight toward a place in the yard for one tick.
pub fn Duck.waddle_to(edit self, place: Vector) {
  @is_feeding = false
  @turn_toward(((place - @at) * 0.08).limited_to(1.8))
  @at += @velocity
}

// Eases toward the wanted velocity, so that no duck starts or stops dead.
fn Duck.turn_toward(edit self, wanted: Vector) {
  @velocity += (wanted - @velocity) * 0.12
  if @velocity.length() > 0.2 { @heading += (@velocity.with_length(1.0) - @heading) * 0.15 }
}
