// Every claim about sight or crowding measures with these, so they're checked against whole
// numbers.

test "a point is within a range just when Pythagoras says so" (
  from: (i8, i8),
  to: (i8, i8),
  range: u8,
) {
  (a, b) = (Spot { x: from.0, y: from.1 }, Spot { x: to.0, y: to.1 })
  square = (a.x - b.x).pow(2) + (a.y - b.y).pow(2)
  expect a.vector().is_within(F64(range), b.vector()) == (square <= Int(range).pow(2))
  expect a.vector().distance_to(b.vector()) == F64(square).sqrt()
}

test "the very edge of a range is within it, in every direction" {
  (x, y) = each((30.0, 40.0), (-30.0, 40.0), (40.0, -30.0), (0.0, -50.0), (-50.0, 0.0))
  from = Vector { x: 700.0, y: 300.0 }
  expect from.is_within(50.0, from + Vector { x, y })
  expect not from.is_within(49.99, from + Vector { x, y })
}
