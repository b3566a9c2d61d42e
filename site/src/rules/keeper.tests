import ./hills { Hill }

// On Grandmother's Steps the keeper starts at (500, 580), where the pond meets Long Terrace.
fn walked(legs: [(List<Direction>, Int)]) -> Spot {
  hillside = Hill.steps.hillside()
  var keeper = Keeper(hillside)
  for (wanted, steps) in legs {
    for _ in 0..steps { keeper.step(hillside, wanted) }
  }

  keeper.spot
}

test "the keeper walks along a bank, and stops at its end" {
  expect walked([([:right], 100)]) == Spot { x: 600, y: 580 }
  expect walked([([:down], 500)]) == Spot { x: 500, y: 720 }
}

test "the keeper won't wade, but is led to a turning that's near" {
  expect walked([([:right], 110), ([:up], 50)]) == Spot { x: 610, y: 580 }
  expect walked([([:right], 190), ([:up], 50)]) == Spot { x: 720, y: 560 }
  expect walked([([:right], 250), ([:up], 50)]) == Spot { x: 720, y: 560 }
}

test "two keys take every turning, and opposite keys cancel" {
  expect walked([([:right, :up], 2000)]) == Spot { x: 980, y: 300 }
  expect walked([([:left, :right], 50)]) == Spot { x: 500, y: 580 }
}

test "no keys take the keeper off the banks" (hill: Hill, legs: List<(List<Direction>, u8)>) {
  hillside = hill.hillside()
  var keeper = Keeper(hillside)
  for (wanted, steps) in legs {
    for _ in 0..steps { keeper.step(hillside, wanted) }
    expect hillside.is_bank(keeper.spot)
  }
}
