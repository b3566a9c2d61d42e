import test_tabs { TestColor }
import ../rules/hills { Hill }
import ../rules/season { with_crop }
import ../testing/playing { open_evening }
import ../testing/samples { idle_evening }
import ../testing/terrace_pictures { colors_of_a_patch, is_gold, is_leaf }

with test_tabs

fn is_unripe_ear(color: TestColor) -> Bool {
  color.g > 230 and color.g > color.r > 210 and color.b > 150
}

test "rice fills out at each stage, comes into ear at the fourth, and is golden at the fifth" {
  set_time_limit(2m)
  season = idle_evening(date: 5)
  shrine = Hill.steps.hillside().plots[0]
  var patches = List<List<TestColor>>()
  for stage in 0..=5 {
    rice = season.crop.rice.map(rice => Rice { ..rice, stage })
    tab = open_evening(with_crop(season, Crop { ..season.crop, rice, weeds: [] }))
    patches.push(colors_of_a_patch(tab, shrine, "after"))
    tab.close()
  }

  for stage in 1..=3 {
    expect patches[stage].count(is_leaf) > patches[stage - 1].count(is_leaf) + 15
  }

  expect patches.map(colors => colors.count(is_unripe_ear) > 10)
    == [false, false, false, false, true, false]
  expect patches.map(colors => colors.count(is_gold) > 10)
    == [false, false, false, false, false, true]
}
