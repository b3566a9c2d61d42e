test "the flag settles on a point in reach, and stops short of one that isn't" {
  var flag = Flag { at: Vector {} }
  for _ in 0..90 { flag.swing(Vector {}, Vector { x: 60.0, y: -80.0 }) }
  expect flag.at.is_within(0.1, Vector { x: 60.0, y: -80.0 })
  for _ in 0..90 { flag.swing(Vector {}, Vector { x: 600.0, y: 800.0 }) }
  expect flag.at.is_within(0.1, Vector { x: 120.0, y: 160.0 })
}

test "the flag never leaves the end of the pole" (moves: List<(i8, i8, i16, i16)>) {
  var flag = Flag { at: Vector {} }
  for (x, y, aim_x, aim_y) in moves {
    hands = Vector { x: F64(x), y: F64(y) } * 4.0
    flag.swing(hands, Vector { x: F64(aim_x), y: F64(aim_y) })
    expect flag.at.is_within(200.001, hands)
  }
}
