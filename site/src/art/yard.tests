import ../rules/flock { Flock }
import ../rules/hills { Hill }

// A duck is about 33 long, and has its feet 5 below its middle.
test "every flock that can be hatched fits inside the fence, at dawn and once it has settled" {
  hill = each(Hill.steps, Hill.heron, Hill.clouds)
  hillside = hill.hillside()
  floor = floor_of(hillside)
  var flock = Flock(hill.ducks, hillside.gate()).overnight(each(0..9), hillside.gate())
  for _ in 0..300 {
    for duck in flock.home {
      expect floor.covers(duck.at - Vector { x: 16.0, y: 20.0 })
      expect floor.covers(duck.at + Vector { x: 17.0, y: 5.0 })
      expect flock.home.count(other => other.at.is_within(15.0, duck.at)) == 1
    }

    flock.move_in_yard(hillside.gate(), false)
  }
}
