import ./hillside { bank_grid }
import ./vector { Vector }

test "every plot is on the grid, and none overlaps another" {
  for hill in Hill.all {
    plots = hill.hillside().plots
    for plot in plots {
      expect [plot.left, plot.right, plot.top, plot.bottom].all(edge => edge % bank_grid == 0)
      expect plots.count(other => overlap(plot, other)) == 1
    }
  }
}

fn overlap(a: Plot, b: Plot) -> Bool {
  a.left < b.right and b.left < a.right and a.top < b.bottom and b.top < a.bottom
}

test "ducks have room at the gate and on inner banks, but not on outer ones" {
  hillside = Hill.steps.hillside()
  expect hillside.has_room_for_duck(hillside.gate())
  expect hillside.has_room_for_duck(Vector { x: 500.0, y: 650.0 })
  expect not hillside.is_water(Vector { x: 500.0, y: 650.0 })
  expect not hillside.has_room_for_duck(Vector { x: 1020.0, y: 650.0 })
}
