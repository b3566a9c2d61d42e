import test_tabs { BrowserTab }
import ../rules/duck { Duck, Temper }
import ../rules/steering
import ../rules/vector { Vector }
import ../testing/playing { canvas }
import ../testing/samples { sleeping_out }
import ../testing/shots { color_over, temper_by_color }
import ../testing/twin { Twin, twin_after }
import ./bubbles { thinkers_in }
import ./camera { bend }

with test_tabs

test "each duck is painted where it is, in the plumage of its temper, in the yard and out" {
  set_time_limit(2m)
  var twin = Twin(:steps), seen = Set<(Temper, Bool)>()
  twin.play_for(1)
  for _ in 0..8 {
    tab = twin.look()
    flock = twin.day.flock
    everyone = flock.home + flock.out
    for duck in everyone {
      // A duck may be hidden by one that's in front of it, or by the flag and its pole.
      is_behind =
        everyone.any(other => other.at.y > duck.at.y and other.at.is_within(24.0, duck.at))
      if is_behind or duck.at.x > twin.day.flag.at.x - 20.0 and duck.at.y < twin.day.flag.at.y {
        continue
      }

      lift = if twin.day.hillside.is_water(duck.at) { -1.0 } else { 3.0 }
      color = color_over(tab, duck.at.x, duck.at.y, above: lift)
      expect temper_by_color(color) == duck.temper
      seen.add((duck.temper, flock.home.has(duck)))
    }

    twin.play_for(1)
  }

  expect seen.size == 6
}

// The ducks that can see the grain from a terrace, and have snails on their minds.
fn tempted_near_the_grain(day: Day) -> List<Duck> {
  day.flock.out.filter(duck => {
    duck.at.is_within(150.0, day.hillside.gate())
      and day.hillside.is_terrace(duck.at)
      and steering.temptation(duck, day.flag) > 0.5
      and not duck.is_feeding
  })
}

// Looks for an orange shell in a white bubble. The lantern's glow yellows them both.
fn shows_snail_over(tab: BrowserTab, duck: Duck) -> Bool {
  point = bend(duck.at)
  shell = tab.color_at(canvas, point.x + 6.0, point.y - 37.0)
  bubble = tab.color_at(canvas, point.x + 7.0, point.y - 43.0)
  shell.r > shell.g + 50 and shell.r > 200 and bubble.b > 190
}

test "at dusk, a duck shows its thought of snails unless it's making for the grain" {
  set_time_limit(2m)

  // The flock is shown the snails in Ginger Terrace, and rests in its left end until it wants more.
  var twin = Twin(:clouds)
  twin.play_for(10)
  for x in [438.0, 300.0, 200.0] {
    twin.lead_to(Vector { x, y: 560.0 })
    twin.play_for(6)
  }

  twin.play_until(day => day.flock.out.count(duck => duck.craving() is not none) >= 12)
  twin.call_home()
  (flag_x, is_over_terrace) = each((360.0, true), (40.0, false))
  twin.lead_to(Vector { x: flag_x, y: 520.0 })
  twin.play_until(day => not tempted_near_the_grain(day).is_empty())
  expect twin.day.hillside.is_terrace(twin.day.flag.at) == is_over_terrace

  tab = twin.look()
  expect tempted_near_the_grain(twin.day).any(duck => shows_snail_over(tab, duck))
    == is_over_terrace
}

// Ducks that are this far apart have bubbles that don't overlap.
const well_apart = Vector { x: 26.0, y: 22.0 }

test "of a flock that wakes thinking of snails, six have bubbles, or all if there are fewer" {
  set_time_limit(2m)
  (sleepers, shown) = each((24, 6), (7, 6), (6, 6), (4, 4))
  var twin = twin_after(sleeping_out(:clouds, sleepers, 6, well_apart))
  flock = twin.day.flock.out
  expect thinkers_in(twin.day).size == sleepers
  tab = twin.look()
  expect flock.count(duck => shows_snail_over(tab, duck)) == shown
}

test "a bubble stays for half a second, though its duck starts on a weed at once" {
  set_time_limit(2m)
  var twin = twin_after(sleeping_out(:clouds, 6, 6, well_apart))
  twin.play_frame()
  expect thinkers_in(twin.day).size < 6
  tab = twin.look()
  expect twin.day.flock.out.count(duck => shows_snail_over(tab, duck)) == 6
}

test "the six bubbles stay with their ducks from frame to frame" {
  set_time_limit(2m)
  var twin = twin_after(sleeping_out(:clouds, 24, 6, well_apart))
  first_look = twin.look()
  holders =
    twin.day.flock.out.filter(duck => shows_snail_over(first_look, duck)).map(duck => duck.number)

  // Most of the ducks start on a weed at once. After half a second, there are rings in the way.
  for _ in 0..2 {
    twin.play_frame()
    tab = twin.look()
    expect twin.day.flock.out.all(
      duck => not holders.has(duck.number) or shows_snail_over(tab, duck)
    )
  }

  expect holders.size == 6
}
