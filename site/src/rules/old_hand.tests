import ./tally { score_of }

test "three stars can be won on every hillside" {
  var day = Day(each(Hill.steps, Hill.heron, Hill.clouds))
  while day.phase() != :night { work(edit day) }
  expect score_of(day).stars() == 3
}

test "a flag that only jumps from thicket to thicket flattens too much rice" {
  var day = Day(:heron), controls = Controls {}
  while day.phase() == :daylight {
    if day.tick % 300 == 0 {
      controls = Controls { ..controls_for(day), is_flapping: false }
    }

    if controls.aim is some(aim) {
      controls.walk = walk_toward(day.hillside, day.keeper.spot, aim)
    }

    day.advance(controls)
  }

  expect not score_of(day).is_spared()
}
