import ./dawn { Dawn }
import ./day { Controls }
import ./old_hand
import ./vector { Vector }

test "a good day's advice goes from the controls, through the weeding, to the way home" {
  is_in_season = each(false, true)
  var day = Day.from(Dawn.first(:steps, if is_in_season { 1 } else { none }))
  var heard = List<Advice>()
  while day.phase() != :night {
    advice = advice_for(day)
    is_main_thread = advice is not :crowding(_) and advice is not :fetch_strays(_)
    if is_main_thread and heard.last() != advice { heard.push(advice) }
    day.advance(old_hand.controls_for(day))
  }

  if is_in_season {
    expect heard[..4] == [:learn_controls, :weed_to_grow, :all_clean, :lead_home(12)]
  } else {
    expect heard[..4] == [:learn_controls, :keep_moving, :well_weeded, :lead_home(12)]
  }

  expect heard[heard.size - 2..] == [:lead_home(1), :all_home]
}

test "ducks that are left behind are counted" {
  var day = Day(:steps)
  for _ in 0..600 {
    day.advance(Controls { walk: [:right], aim: Vector { x: 1100.0, y: 500.0 } })
  }

  expect advice_for(day) == :fetch_strays(12)
}
