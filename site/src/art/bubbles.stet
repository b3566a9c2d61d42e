// What the ducks are shown to be thinking, and which of them get a bubble of snails.
import ../rules/day { Day, ticks_per_second }
import ../rules/duck { Duck }
import ../rules/steering

// Any more would bury the flock.
const most_bubbles = 6

// A bubble stays at least this long, and stays away as long.
const least_ticks = ticks_per_second / 2

// The numbers of the ducks that are thinking of snails. A mouthful of food interrupts the thought,
// but not when there are too few bubbles to go round, or they'd hop from duck to duck at each bite.
pub fn thinkers_in(day: Day) -> List<Int> {
  is_scarce = day.flock.out.count(duck => is_tempted(duck, day)) > most_bubbles
  day.flock.out
    .filter(duck => is_tempted(duck, day) and (is_scarce or not duck.is_feeding))
    .map(duck => Int(duck.number))
}

fn is_tempted(duck: Duck, day: Day) -> Bool {
  not heeds_grain(duck, day)
    and steering.temptation(duck, steering.flag_seen_from(duck.at, day.flag)) > 0.5
}

fn is_lost(duck: Duck, day: Day) -> Bool {
  not heeds_grain(duck, day) and steering.flag_seen_from(duck.at, day.flag) is none
}

fn heeds_grain(duck: Duck, day: Day) -> Bool {
  day.phase() != :daylight
    and duck.at.is_within(steering.supper_sight, day.hillside.gate())
    and not steering.is_led_in_terraces(duck.at, day.hillside, day.flag)
}

// Who has a bubble. If they were chosen afresh for each picture, they would flicker.
pub type Bubbles {
  // The numbers of the ducks that have one.
  pub readonly holders: List<Int> = [],
  // The tick at which each duck's bubble last came or went.
  changed_at: Map<Int, Int> = Map(),
}
  claim @holders.size <= 6
  claim every number in @holders { @holders.count(other => other == number) == 1 }

pub fn Bubbles.new(day: Day) -> Bubbles {
  var bubbles = Bubbles {}
  bubbles.follow(day)
  bubbles
}

pub fn Bubbles.follow(edit self, day: Day) {
  @share_among(thinkers_in(day), day.flock.out.map(duck => Int(duck.number)), day.tick)
}

// `thinkers` are some of the ducks that are `out`.
fn Bubbles.share_among(edit self, thinkers: [Int], out: [Int], tick: Int) {
  // No duck's bubble comes or goes twice within half a second, unless that duck has gone home.
  claim every number: Int {
    if @holders.has(number) == (old @holders).has(number) {
      @changed_at.get(number) == (old @changed_at).get(number)
    } else {
      @changed_at.get(number) == tick
        and ((old self).has_had_half_a_second(number, tick) or not out.has(number))
    }
  }

  // Nothing else lets a bubble outlast its thought, or holds one back unless all six are taken.
  claim every number in @holders {
    thinkers.has(number)
      or (out.has(number)
        and (old @holders).has(number)
        and not (old self).has_had_half_a_second(number, tick))
  }

  claim @holders.size == 6 or every number in thinkers {
    @holders.has(number) or not (old self).has_had_half_a_second(number, tick)
  }

  // No bubble is taken from a duck that's still thinking.
  claim every number in old @holders { @holders.has(number) or not thinkers.has(number) }

  var next = @holders.filter(number => {
    thinkers.has(number) or (out.has(number) and not @may_change(number, tick))
  })

  for number in thinkers {
    invariant every other in next { @holders.has(other) or @may_change(other, tick) }

    if next.size < most_bubbles and not next.has(number) and @may_change(number, tick) {
      next.push(number)
    }
  }

  before = replace(edit @holders, next)
  changed = (before + @holders).filter(number => before.has(number) != @holders.has(number))
  for done, number in changed {
    invariant every other: Int {
      @changed_at.get(other)
        == (if changed[..done].has(other) { some(tick) } else { (old @changed_at).get(other) })
    }

    @changed_at[number] = tick
  }
}

fn Bubbles.may_change(self, number: Int, tick: Int) -> Bool {
  last = @changed_at.get(number) else return true
  tick - last >= least_ticks
}

spec fn Bubbles.has_had_half_a_second(self, number: Int, tick: Int) -> Bool {
  if @changed_at.get(number) is some(last) { last + 30 <= tick }
}

// The ducks that show a question mark. One that's waiting for a bubble shows nothing, or question
// marks would bury the flock instead.
pub fn Bubbles.puzzled_in(self, day: Day) -> List<Duck> {
  claim every duck in result { not @holders.has(duck.number) }

  thinkers = thinkers_in(day)
  day.flock.out.filter(duck => {
    is_lost(duck, day) and not thinkers.has(duck.number) and not @holders.has(duck.number)
  })
}
