import ../rules/day { Controls }
import ../rules/old_hand
import ../rules/vector { Vector }
import ../testing/samples { sleeping_out, tomorrow }

const eight: List<Int> = [0, 1, 2, 3, 4, 5, 6, 7]

test "a bubble that's given up goes to a duck that's waiting, and isn't taken back" {
  var bubbles = Bubbles {}
  bubbles.share_among(eight, eight, 0)
  bubbles.share_among([0, 2, 3, 4, 5, 6, 7], eight, 30)
  bubbles.share_among(eight, eight, 60)
  expect bubbles.holders == [0, 2, 3, 4, 5, 6]
  bubbles.share_among([1, 4, 7], eight, 90)
  expect bubbles.holders == [4, 1, 7]
}

test "four ducks that have been thinking for half a second have bubbles, and no others" {
  var bubbles = Bubbles {}
  for tick in 0..=60 {
    thinkers: List<Int> = if tick == 0 { eight } else if tick <= 30 { [] } else { [0, 1, 6, 7] }
    bubbles.share_among(thinkers, eight, tick)
  }

  expect bubbles.holders.sorted() == [0, 1, 6, 7]
  for tick in 61..=90 { bubbles.share_among([1, 6, 7], eight, tick) }
  expect bubbles.holders.sorted() == [1, 6, 7]
}

test "a duck that goes home gives up its bubble at once" {
  var bubbles = Bubbles {}
  bubbles.share_among(eight, eight, 0)
  bubbles.share_among(eight[1..], eight[1..], 1)
  expect bubbles.holders == [1, 2, 3, 4, 5, 6]
}

fn wake(sleepers: Size, terrace: Int) -> Day {
  Day.from(tomorrow(sleeping_out(:clouds, sleepers, terrace, Vector { x: 20.0, y: 20.0 })))
}

test "as a flock wakes among the weeds, a bubble stays with a duck that still wants snails" {
  var day = wake(24, each(4, 6, 7))
  var bubbles = Bubbles(day), most_feeding = 0
  at_dawn = copy bubbles.holders
  is_led = each(false, true)
  for _ in 0..75 {
    if is_led { old_hand.work(edit day) } else { day.advance(Controls {}) }
    bubbles.follow(day)

    // Only the flag can take a duck's mind off them this early.
    keen = day.flock.out.filter(duck => not duck.at.is_within(150.0, day.flag.at))
    expect keen.all(duck => bubbles.holders.has(duck.number) or not at_dawn.has(duck.number))
    expect Set.of(bubbles.holders).size == 6 and (is_led or bubbles.holders == at_dawn)
    most_feeding = max(most_feeding, day.flock.out.count(duck => duck.is_feeding))
  }

  expect most_feeding > 12
}

test "when there are bubbles enough, a duck stops thinking of snails while it eats" {
  var day = wake(6, 6)
  expect thinkers_in(day).size == 6
  day.advance(Controls {})
  expect thinkers_in(day).size < 6
  expect day.flock.out.all(duck => thinkers_in(day).has(duck.number) != duck.is_feeding)
}

test "a lost duck shows no question mark until its bubble has gone" {
  var day = wake(6, 6)
  var bubbles = Bubbles(day), mouthfuls = 0
  for _ in 0..29 {
    day.advance(Controls {})
    bubbles.follow(day)
    expect bubbles.puzzled_in(day).is_empty()
    mouthfuls += day.flock.out.count(duck => duck.is_feeding and is_lost(duck, day))
  }

  expect mouthfuls > 0 and bubbles.holders.size == 6
  expect Bubbles {}.puzzled_in(day) == day.flock.out.filter(duck => duck.is_feeding)
}

// Looks at the bubbles as a player would, and times them by a watch of its own.
type Onlooker { shown: List<Int> = [], changed_at: Map<Int, Int> = Map(), changes: Int = 0 }

fn Onlooker.check(edit self, bubbles: Bubbles, thinkers: [Int], out: [Int], tick: Int) {
  expect bubbles.holders.size <= 6
  for number in 0..32 {
    (had, has) = (@shown.has(number), bubbles.holders.has(number))
    is_too_soon = @changed_at.get(number) is some(then) and tick - then < 30
    if not out.has(number) {
      expect not has
    } else if is_too_soon {
      expect (tick, number, has) == (tick, number, had)
    } else if thinkers.has(number) {
      expect has or (not had and bubbles.holders.size == 6)
    } else {
      expect not has
    }

    if has != had {
      @changed_at[number] = tick
      @changes += 1
    }
  }

  @shown = bubbles.holders
}

type DuckNumber = Int where 0 <= it < 10
type Ticks = Int where 1 <= it <= 35

type Happening = change_of_mind(List<DuckNumber>) | homecoming(DuckNumber) | lull(Ticks)

test "however thoughts come and go, bubbles follow as closely as half a second apiece allows" (
  happenings: List<Happening>,
) {
  var thinkers = List<Int>(), out = List.filled_by(10, number => number), tick = 0
  var bubbles = Bubbles {}, onlooker = Onlooker {}
  for happening in happenings {
    match happening {
      :change_of_mind(ducks) => thinkers = out.filter(duck => thinkers.has(duck) != ducks.has(duck))
      :homecoming(duck) => out.retain(other => other != duck)
      :lull(_) => {}
    }

    thinkers.retain(duck => out.has(duck))
    for _ in 0..(if happening is :lull(ticks) { ticks } else { 1 }) {
      tick += 1
      bubbles.share_among(thinkers, out, tick)
      onlooker.check(bubbles, thinkers, out, tick)
    }
  }
}

test "no bubble flickers from dawn to dark, in a single day or after a night out" {
  set_time_limit(2m)
  var day = if each(false, true) { wake(24, 6) } else { Day(:steps) }
  var bubbles = Bubbles(day), onlooker = Onlooker {}
  while day.phase() != :night {
    out = day.flock.out.map(duck => Int(duck.number))
    onlooker.check(bubbles, thinkers_in(day), out, day.tick)
    old_hand.work(edit day)
    bubbles.follow(day)
  }

  expect onlooker.changes > 20
}
