import ../rules/day { Controls }
import ../rules/old_hand
import ../rules/season { sleeping_out, tomorrow }
import ../rules/vector { Vector }

test "a bubble that's given up goes to a duck that's waiting, and isn't taken back" {
  var bubbles = Bubbles([0, 1, 2, 3, 4, 5, 6, 7])
  bubbles.share_among([0, 2, 3, 4, 5, 6, 7])
  bubbles.share_among([0, 1, 2, 3, 4, 5, 6, 7])
  expect bubbles.holders == [0, 2, 3, 4, 5, 6]
  bubbles.share_among([1, 4, 7])
  expect bubbles.holders == [4, 1, 7]
}

fn wake(sleepers: Size, terrace: Int) -> Day {
  Day.from(tomorrow(sleeping_out(:clouds, sleepers, terrace, Vector { x: 20.0, y: 20.0 })))
}

test "as a flock wakes among the weeds, a bubble stays with a duck that still wants snails" {
  var day = wake(24, each(4, 6, 7))
  var bubbles = Bubbles(thinkers_in(day)), most_feeding = 0
  at_dawn = copy bubbles.holders
  is_led = each(false, true)
  for _ in 0..75 {
    if is_led { old_hand.work(edit day) } else { day.advance(Controls {}) }
    bubbles.share_among(thinkers_in(day))

    // Only the flag can take a duck's mind off them this early.
    keen = day.flock.out.filter(duck => not duck.at.is_within(150.0, day.flag.at))
    expect keen.all(duck => bubbles.holders.has(duck.number) or not at_dawn.has(duck.number))
    expect Set.of(bubbles.holders).size == 6 and (is_led or bubbles.holders == at_dawn)
    most_feeding = max(most_feeding, day.flock.out.count(duck => duck.is_feeding))
  }

  expect most_feeding > 12
}

test "when there are bubbles enough, a duck stops thinking of snails while it eats" {
  var day = wake(6, 6)
  expect thinkers_in(day).size == 6
  day.advance(Controls {})
  expect thinkers_in(day).size < 6
  expect day.flock.out.all(duck => thinkers_in(day).has(duck.number) != duck.is_feeding)
}
