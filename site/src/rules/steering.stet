// How a duck chooses its way. It's given only what it can see, and has only its own memory besides.
import ./crop { Weed }
import ./duck { Duck }
import ./flag { Flag }
import ./hillside { Hillside }
import ./vector { Vector }

const flag_sight = 320.0
const neighbor_sight = 90.0
const weed_sight = 46.0
pub const supper_sight = 150.0

// A flapping flag scatters the ducks that are this near to it.
pub const flap_range = 90.0

// Where another duck is, and how it's moving.
pub data Neighbor { at: Vector, velocity: Vector }

pub data Senses {
  flag: Flag? = none,
  neighbors: List<Neighbor> = [],
  weed: Vector? = none,
  // The grain that's put down at the gate at sunset.
  supper: Vector? = none,
  // Whether the duck is in a terrace, and can see the flag over one.
  is_led_in_terraces: Bool = false,
}

// Whether these senses hold the flag, the other ducks and the grain just when they're in sight.
pub spec fn Senses.is_view_from(
  self,
  eye: Vector,
  hillside: Hillside,
  flag: Flag,
  others: [Neighbor],
  supper: Vector?,
) -> Bool {
  is_supper_near = supper is some(at) and eye.is_within(150.0, at)
  (if eye.is_within(320.0, flag.at) { identical(@flag, some(flag)) } else { @flag is none })
    and identical(@neighbors, others.filter(other => eye.is_within(90.0, other.at)))
    and (if is_supper_near { identical(@supper, supper) } else { @supper is none })
    and @is_led_in_terraces == sees_flag_among_terraces(eye, flag, hillside)
}

pub spec fn Senses.sees_only_weeds_among(self, eye: Vector, weeds: [Weed]) -> Bool {
  at = @weed else return true
  any weed in weeds { is_weed_in_sight(eye, weed) and identical(weed.at, at) }
}

pub spec fn Senses.misses_no_weed_among(self, eye: Vector, weeds: [Weed]) -> Bool {
  @weed is not none or every weed in weeds { not is_weed_in_sight(eye, weed) }
}

spec fn is_weed_in_sight(eye: Vector, weed: Weed) -> Bool {
  weed.eaten_at is none and eye.is_within(46.0, weed.at)
}

// What a duck at `eye` can see, out of all that's on the hillside.
pub fn senses_at(
  eye: Vector,
  hillside: Hillside,
  flag: Flag,
  others: [Neighbor],
  weeds: [Weed],
  supper: Vector?,
) -> Senses {
  claim result.is_view_from(eye, hillside, flag, others, supper)
  claim result.sees_only_weeds_among(eye, weeds) and result.misses_no_weed_among(eye, weeds)

  near_weeds = weeds.filter(weed => weed.is_growing() and eye.is_within(weed_sight, weed.at))
  Senses {
    flag: flag_seen_from(eye, flag),
    neighbors: others.filter(other => eye.is_within(neighbor_sight, other.at)),
    weed: near_weeds.min_by(weed => eye.distance_to(weed.at))?.at,
    supper: if supper is some(at) and eye.is_within(supper_sight, at) { at } else { none },
    is_led_in_terraces: is_led_in_terraces(eye, hillside, flag),
  }
}

pub fn flag_seen_from(eye: Vector, flag: Flag) -> Flag? {
  if eye.is_within(flag_sight, flag.at) { flag } else { none }
}

pub fn is_led_in_terraces(eye: Vector, hillside: Hillside, flag: Flag) -> Bool {
  seen = flag_seen_from(eye, flag) else return false
  hillside.is_terrace(eye) and hillside.is_terrace(seen.at)
}

// The way that the duck wants to go. A length of 1 or more means as fast as it can.
pub fn choose_way(duck: Duck, senses: Senses) -> Vector {
  if senses.flag is some(flag) and flag.is_flapping and duck.at.is_within(flap_range, flag.at) {
    return (duck.at - flag.at).with_length(3.0) + elbow_room(duck, senses.neighbors) * 2.0
  }

  if senses.supper is some(grain) and not senses.is_led_in_terraces {
    return (grain - duck.at).with_length(1.6) + elbow_room(duck, senses.neighbors) * 0.4
  }

  flag_pull = senses.flag.map(flag => pull_of_flag(duck, flag)) else Vector {}
  flag_pull + pull_of_neighbors(duck, senses) + pull_of_food(duck, senses)
}

// Flapping is the player's answer to a warning, so no food may hold a duck against it. Near a
// flapping flag, a duck goes just as one would that had never seen weeds, snails or grain.
pub proof fn no_food_holds_a_frightened_duck(duck: Duck, senses: Senses, flag: Flag) {
  require identical(senses.flag, some(flag))
  require flag.is_flapping and duck.at.is_within(90.0, flag.at)

  claim identical(
    choose_way(duck, senses),
    choose_way(Duck(duck.number, duck.temper, duck.at), Senses {
      flag,
      neighbors: senses.neighbors,
    }),
  )
}

// The keeper can always lead the flock along a terrace. A duck that's in one, and has the flag in
// sight over one, goes just as it would by day, when there's no grain.
pub proof fn no_grain_holds_a_duck_that_is_led(
  duck: Duck,
  senses: Senses,
  hillside: Hillside,
  flag: Flag,
  others: [Neighbor],
  supper: Vector?,
) {
  require senses.is_view_from(duck.at, hillside, flag, others, supper)
  require sees_flag_among_terraces(duck.at, flag, hillside)

  claim identical(choose_way(duck, senses), choose_way(duck, Senses { ..senses, supper: none }))
}

// Nothing else keeps a duck from grain that it can see, short of a fright. It goes just as one
// would that had never seen the flag, weeds or snails.
pub proof fn grain_draws_every_other_duck(
  duck: Duck,
  senses: Senses,
  hillside: Hillside,
  flag: Flag,
  others: [Neighbor],
  grain: Vector,
) {
  require senses.is_view_from(duck.at, hillside, flag, others, grain)
  require duck.at.is_within(150.0, grain) and not sees_flag_among_terraces(duck.at, flag, hillside)
  require not (flag.is_flapping and duck.at.is_within(90.0, flag.at))

  claim identical(
    choose_way(duck, senses),
    choose_way(Duck(duck.number, duck.temper, duck.at), Senses {
      neighbors: senses.neighbors,
      supper: grain,
    }),
  )
}

// Whether the eye is in a terrace, and has the flag in sight over that one or another.
spec fn sees_flag_among_terraces(eye: Vector, flag: Flag, hillside: Hillside) -> Bool {
  eye.is_within(320.0, flag.at)
    and (any terrace in hillside.terraces() { terrace.bounds().covers(eye) })
    and (any terrace in hillside.terraces() { terrace.bounds().covers(flag.at) })
}

// Bold ducks make for where the flag is going, and shy ones for where it has been.
fn pull_of_flag(duck: Duck, flag: Flag) -> Vector {
  if flag.is_flapping { return Vector {} }
  distance = duck.at.distance_to(flag.at)
  goal = flag.at + (flag.drift * duck.temper.lead).limited_to(75.0)
  ((goal - duck.at) / 70.0).limited_to(1.15) * fade(distance, flag_sight - 70.0, flag_sight)
}

// A flock with no flag to follow has nothing to do, and huddles.
fn pull_of_neighbors(duck: Duck, senses: Senses) -> Vector {
  neighbors = senses.neighbors
  if neighbors.is_empty() { return Vector {} }

  var middle = Vector {}, flow = Vector {}
  for neighbor in neighbors {
    middle += neighbor.at / F64(neighbors.size)
    flow += neighbor.velocity / F64(neighbors.size)
  }

  clinginess = duck.temper.clinginess + (if senses.flag is none { 0.5 } else { 0.0 })
  ((middle - duck.at) / 35.0).limited_to(1.0) * clinginess
    + flow * 0.12
    + elbow_room(duck, neighbors)
}

fn elbow_room(duck: Duck, neighbors: [Neighbor]) -> Vector {
  var push = Vector {}
  for neighbor in neighbors {
    closeness = fade(duck.at.distance_to(neighbor.at), 0.0, duck.temper.space)
    push += (duck.at - neighbor.at).with_length(closeness * 2.2)
  }

  push
}

fn pull_of_food(duck: Duck, senses: Senses) -> Vector {
  weed_pull = senses.weed.map(weed => (weed - duck.at).with_length(0.6)) else Vector {}
  snails = duck.craving()?.vector() else return weed_pull
  share = temptation(duck, senses.flag)
  ((snails - duck.at) / 12.0).limited_to(1.5) * share + weed_pull * (1.0 - share)
}

// How much of a duck's mind is on snails, from 0 to 1. A flag that's close by keeps it off them,
// unless they're closer still.
pub fn temptation(duck: Duck, seen_flag: Flag?) -> F64 {
  snails = duck.craving()?.vector() else return 0.0
  hold = seen_flag.map(flag => fade(duck.at.distance_to(flag.at), 85.0, 150.0)) else 0.0
  max(1.0 - hold, fade(duck.at.distance_to(snails), 50.0, 90.0))
}

// This is 1 as far as `near`, and falls to 0 at `far`.
fn fade(distance: F64, near: F64, far: F64) -> F64 {
  ((far - distance) / (far - near)).clamp(0.0, 1.0)
}
