test "ten seconds are 600 ticks at any frame rate" {
  frame_rate = each(4, 30, 50, 60, 144)
  var ticker = Ticker(), ticks = 0
  for _ in 0..frame_rate * 10 { ticks += ticker.ticks_in(1000.0 / F64(frame_rate)) }
  expect ticks == 600
}

test "a stall is cut short, and isn't made up for afterward" {
  var ticker = Ticker()
  expect ticker.ticks_in(60_000.0) == 15
  expect ticker.ticks_in(16.7) == 1
}
