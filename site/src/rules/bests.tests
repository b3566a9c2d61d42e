import ./tally { Percent }

fn score(weeds_percent: Percent, rice_percent: Percent, ducks_out: Int) -> Score {
  Score { weeds_percent, rice_percent, ducks_out }
}

test "stars come first, then the weeds and the rice together, and a tie keeps the older day" {
  var bests = Bests {}
  expect not bests.offer(:steps, score(79, 100, 0))
  expect bests.offer(:steps, score(100, 100, 1))
  expect bests.offer(:steps, score(80, 97, 0))
  expect bests.offer(:steps, score(83, 95, 0))
  expect not bests.offer(:steps, score(82, 96, 0)) and not bests.offer(:steps, score(100, 94, 0))
  expect bests.on(:steps) == score(83, 95, 0) and bests.on(:heron) is none
}
