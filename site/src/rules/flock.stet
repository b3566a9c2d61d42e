// The flock, and the gate that it goes out and comes home by.
import json { Json }
import ./crop { Crop, Weed, has_no_new_snails, has_no_new_weeds }
import ./duck {
  Duck, Temper, has_forgotten_nothing, has_noticed_all, has_noticed_only, is_of_one_mind,
}
import ./flag { Flag }
import ./hillside { Hillside }
import ./steering { Neighbor, Senses, choose_way, senses_at }
import ./vector { Vector }

const gate_reach = 20.0

const tempers: [Temper; 6] = [:bold, :shy, :steady, :shy, :bold, :steady]

pub type Flock {
  pub readonly size: Size,
  // The ducks at home are in the order that they came in.
  pub readonly home: List<Duck>,
  pub readonly out: List<Duck> = [],
}
  // Ducks at home and ducks still out always total the starting flock.
  claim @home.size + @out.size == @size
  // They're the same ducks, too. Each is in one place, so none is lost or counted twice.
  claim every number in 0..@size { numbered(@home, number) + numbered(@out, number) == 1 }
  claim every duck in @home { duck.number < @size }
  claim every duck in @out { duck.number < @size }

pub Flock is Json

fn numbered(ducks: [Duck], number: Int) -> Int { ducks.count(duck => duck.number == number) }

// Whether each of these ducks is out already, or is one from the yard with its memory intact.
pub spec fn Flock.could_have_out(self, ducks: [Duck]) -> Bool {
  every duck in ducks {
    (any same in @out { identical(same, duck) }) or any same in @home { is_of_one_mind(same, duck) }
  }
}

pub fn Flock.new(size: Size, gate: Vector) -> Flock {
  claim result.size == size and result.out.is_empty()

  var home = List<Duck>()
  for number in 0..size { home.push(new_duck(number, perch(gate, number, size))) }
  Flock { size, home }
}

fn new_duck(number: Size, at: Vector) -> Duck { Duck(number, tempers[number % 6], at) }

// The flock at the next dawn, with this many new ducks in the yard.
pub fn Flock.overnight(self, hatchlings: Size, gate: Vector) -> Flock {
  claim result.size == @size + hatchlings and has_slept(self, result)

  // The new ducks come next in the flock's order, and know of no snails.
  claim every place in @home.size..result.home.size {
    result.home[place].number == @out.size + place
      and result.home[place].temper == tempers[(@out.size + place) % 6]
      and result.home[place].snail_spots.is_empty()
  }

  size = @size + hatchlings
  var home = List<Duck>()
  for place, duck in @home {
    invariant every number in 0..size { numbered(home, number) == numbered(@home[..place], number) }

    home.push(duck.waking(perch(gate, place, size)))
  }

  for next in @size..size {
    invariant every number in 0..size {
      numbered(home, number)
        == numbered(@home, number) + (if @size <= number < next { 1 } else { 0 })
    }

    home.push(new_duck(next, perch(gate, home.size, size)))
  }

  Flock { size, home, out: @out.map(duck => duck.waking(duck.at)) }
}

// Whether every duck is still there with just the memories that it had, in the yard if it was home,
// and otherwise in the very place where it was.
pub spec fn has_slept(before: Flock, after: Flock) -> Bool {
  after.home.size >= before.home.size
    and after.out.size == before.out.size
    and (every place, duck in before.home { is_of_one_mind(duck, after.home[place]) })
    and every index, duck in before.out {
      is_of_one_mind(duck, after.out[index]) and identical(after.out[index].at, duck.at)
    }
}

// Where the duck that came home in this place stands in the yard. It has room for four rows of six,
// and a larger flock squeezes into five rows of seven.
fn perch(gate: Vector, place: Size, flock_size: Size) -> Vector {
  (columns, across, down) = if flock_size <= 24 { (6, 25.0, 20.0) } else { (7, 21.0, 15.0) }
  (column, row) = (place % columns, place / columns)
  stagger = F64(row % 2) * 11.0
  gate + Vector { x: -176.0 + F64(column) * across + stagger, y: -20.0 + F64(row) * down }
}

// Lets the next duck out, if it has got to the gate.
pub fn Flock.let_one_out(edit self, gate: Vector) {
  next = @home.last() else return
  if next.at.x < gate.x { return }
  @out.push(@home.remove(@home.size - 1))
}

// Counts one duck home, if there's one at the gate.
pub fn Flock.count_one_in(edit self, gate: Vector) -> Bool {
  claim result == (old @out).any(duck => duck.at.is_within(gate_reach, gate))
  claim @home.size == old @home.size + (if result { 1 } else { 0 })
  claim identical(@home[..old @home.size], old @home)
  claim if result {
    any duck in old @out {
      duck.at.is_within(20.0, gate) and identical(@home[@home.size - 1], duck)
    }
  }

  first = @out.find_where(duck => duck.at.is_within(gate_reach, gate)) else return false
  @home.push(@out.remove(first))
  true
}

// The ducks at home go to their perches, but while the flock is leaving, the next few make for the
// water.
pub fn Flock.move_in_yard(edit self, gate: Vector, is_leaving: Bool) {
  claim identical(@out, old @out) and @home.size == old @home.size
  claim every place, before in old @home { is_of_one_mind(before, @home[place]) }

  first_to_leave = if is_leaving { @home.size - 6 } else { @home.size }
  for place, edit duck in @home {
    duck.waddle_to(
      if place >= first_to_leave { gate + Vector { x: 14.0 } } else { perch(gate, place, @size) }
    )
  }
}

// Every duck that's out looks round, eats and moves for one tick.
pub fn Flock.forage(
  edit self,
  hillside: Hillside,
  edit crop: Crop,
  flag: Flag,
  supper: Vector?,
  tick: Int,
) {
  claim identical(@home, old @home) and @out.size == old @out.size

  // Whatever its temper, every duck remembers the snails in its sight, and no others. It may miss
  // only a bed whose last snail is eaten in this very tick.
  claim every index, before in old @out {
    has_forgotten_nothing(before, @out[index])
      and has_noticed_all(before, @out[index], crop.beds)
      and has_noticed_only(before, @out[index], old crop.beds)
  }

  // And every duck goes the way that it chooses from what's in its sight.
  claim every index, duck in @out {
    has_gone_its_own_way(old @out, index, duck, Surroundings {
      hillside,
      flag,
      supper,
      weeds_before: old crop.weeds,
      weeds_after: crop.weeds,
    })
  }

  claim has_no_new_weeds(old crop.weeds, crop.weeds)

  // The ducks all see each other as they were at the same moment, whichever of them moves first.
  everyone = @out.map(duck => Neighbor { at: duck.at, velocity: duck.velocity })
  for index, edit duck in @out {
    invariant has_no_new_snails(old crop.beds, crop.beds)
    invariant every done in 0..index { has_forgotten_nothing(old @out[done], @out[done]) }
    invariant every done in 0..index { has_noticed_all(old @out[done], @out[done], crop.beds) }
    invariant every done in 0..index { has_noticed_only(old @out[done], @out[done], old crop.beds) }
    invariant has_no_new_weeds(old crop.weeds, crop.weeds)

    others = everyone[..index] + everyone[index + 1..]
    duck.look_for_snails(crop.beds)
    duck.feed(edit crop, tick)
    senses = senses_at(duck.at, hillside, flag, others, crop.weeds, supper)
    duck.swim(choose_way(duck, senses), hillside)
  }
}

// All that's on the hillside in one tick, besides the ducks. Some weeds are eaten during it.
pub spec data Surroundings {
  hillside: Hillside,
  flag: Flag,
  supper: Vector?,
  weeds_before: [Weed],
  weeds_after: [Weed],
}

// Whether `after` is what becomes of one of these ducks when it swims from where it was, the way
// that it chooses from its own memory and all that's in its sight.
pub spec fn has_gone_its_own_way(
  ducks: [Duck],
  index: Int,
  after: Duck,
  around: Surroundings,
) -> Bool {
  before = ducks.get(index) else return false
  everyone = ducks.map(duck => Neighbor { at: duck.at, velocity: duck.velocity })
  others = everyone[..index] + everyone[index + 1..]
  any fed: Duck {
    any senses: Senses {
      identical(fed.at, before.at)
        and identical(fed.velocity, before.velocity)
        and senses.is_view_from(before.at, around.hillside, around.flag, others, around.supper)
        and senses.sees_only_weeds_among(before.at, around.weeds_before)
        and senses.misses_no_weed_among(before.at, around.weeds_after)
        and identical(after, fed.swimming(choose_way(fed, senses), around.hillside))
    }
  }
}

pub fn Flock.places(self) -> List<Vector> {
  claim result.size == @out.size and every index, duck in @out { identical(result[index], duck.at) }

  @out.map(duck => duck.at)
}
