// What the ducks are shown to be thinking, and which of them get a bubble of snails.
import ../rules/day { Day }
import ../rules/duck { Duck }
import ../rules/steering

// Any more would bury the flock.
const most_bubbles = 6

// The numbers of the ducks that are thinking of snails. A mouthful of food interrupts the thought,
// but not when there are too few bubbles to go round, or they'd hop from duck to duck at each bite.
pub fn thinkers_in(day: Day) -> List<Int> {
  is_scarce = day.flock.out.count(duck => is_tempted(duck, day)) > most_bubbles
  day.flock.out
    .filter(duck => is_tempted(duck, day) and (is_scarce or not duck.is_feeding))
    .map(duck => Int(duck.number))
}

fn is_tempted(duck: Duck, day: Day) -> Bool {
  not heeds_grain(duck, day)
    and steering.temptation(duck, steering.flag_seen_from(duck.at, day.flag)) > 0.5
}

pub fn is_lost(duck: Duck, day: Day) -> Bool {
  not heeds_grain(duck, day) and steering.flag_seen_from(duck.at, day.flag) is none
}

fn heeds_grain(duck: Duck, day: Day) -> Bool {
  day.phase() != :daylight
    and duck.at.is_within(steering.supper_sight, day.hillside.gate())
    and not steering.is_led_in_terraces(duck.at, day.hillside, day.flag)
}

// The numbers of the ducks that have a bubble. If they were chosen afresh, they would flicker.
pub type Bubbles { pub readonly holders: List<Int> = [] }
  claim @holders.size <= 6
  claim every number in @holders { @holders.count(other => other == number) == 1 }

pub fn Bubbles.new(thinkers: [Int]) -> Bubbles {
  var bubbles = Bubbles {}
  bubbles.share_among(thinkers)
  bubbles
}

pub fn Bubbles.share_among(edit self, thinkers: [Int]) {
  // Only a thinker has a bubble, and none goes without unless all six are taken.
  claim every number in @holders { thinkers.has(number) }
  claim @holders.size == 6 or every number in thinkers { @holders.has(number) }

  // No bubble is taken from a duck that's still thinking.
  claim every number in old @holders { @holders.has(number) == thinkers.has(number) }

  @holders.retain(number => thinkers.has(number))
  for number in thinkers {
    if @holders.size < most_bubbles and not @holders.has(number) { @holders.push(number) }
  }
}
