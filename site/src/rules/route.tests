import ./hills { Hill }
import ./keeper { Keeper }

test "from one plot to the next, the keeper gets within reach of every one, and stops" {
  for hill in Hill.all {
    hillside = hill.hillside()
    var keeper = Keeper(hillside)
    for plot in hillside.plots {
      goal = plot.water().at(0.5, 0.5)
      for _ in 0..600 {
        keys = walk_toward(hillside, keeper.spot, goal)
        for _ in 0..3 { keeper.step(hillside, keys) }
      }

      expect keeper.spot.vector().is_within(145.0, goal)
      expect walk_toward(hillside, keeper.spot, goal).is_empty()
    }
  }
}

test "a goal that's off the hillside takes the keeper to the nearest corner" {
  hillside = Hill.steps.hillside()
  goal = Vector { x: 1500.0, y: 900.0 }
  expect walk_toward(hillside, Spot { x: 900, y: 720 }, goal) == [:right]
  expect walk_toward(hillside, Spot { x: 1100, y: 580 }, goal).is_empty()
}
