import ./day { Controls, Day }

test "a season's days get shorter, and its dusks don't" {
  (hill, seconds) = each(
    (Hill.steps, [90, 81, 72, 63, 54]),
    (Hill.heron, [120, 108, 96, 84, 72]),
    (Hill.clouds, [150, 135, 120, 105, 90]),
  )

  for date in 1..=5 {
    var day = Day.from(Dawn.first(hill, date))
    expect day.seconds_left() == seconds[date - 1]
    while day.phase() == :daylight { day.advance(Controls {}) }
    expect (day.tick, day.seconds_left()) == (seconds[date - 1] * 60, 30)
  }
}
