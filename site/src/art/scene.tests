import test_tabs { TestColor }
import ../playing { color_over }
import ../rules/duck { Temper }
import ../twin { Twin }

with test_tabs

// The temper that a player would guess from a duck's breast: dark brown, tan or white.
fn temper_by_color(color: TestColor) -> Temper? {
  if color.r > 225 and color.b > 190 { return :shy }
  if color.r < color.b + 45 { return none }
  if color.r > 170 { :steady } else { :bold }
}

test "each duck is painted where it is, in the plumage of its temper, in the yard and out" {
  set_time_limit(2m)
  var twin = Twin(:steps), seen = Set<(Temper, Bool)>()
  twin.play_for(1)
  for _ in 0..8 {
    tab = twin.look()
    flock = twin.day.flock
    everyone = flock.home + flock.out
    for duck in everyone {
      // A duck may be hidden by one that's in front of it, or by the flag and its pole.
      is_behind =
        everyone.any(other => other.at.y > duck.at.y and other.at.is_within(24.0, duck.at))
      if is_behind or duck.at.x > twin.day.flag.at.x - 20.0 and duck.at.y < twin.day.flag.at.y {
        continue
      }

      lift = if twin.day.hillside.is_water(duck.at) { -1.0 } else { 3.0 }
      color = color_over(tab, duck.at.x, duck.at.y, above: lift)
      expect temper_by_color(color) == duck.temper
      seen.add((duck.temper, flock.home.has(duck)))
    }

    twin.play_for(1)
  }

  expect seen.size == 6
}
