import test_tabs { BrowserTab, TestColor }
import ../testing/playing { open_evening }
import ../report { colors_in }
import ../rules/hills { Hill }
import ../rules/hillside { Plot }
import ../rules/season { after_catching, fourth_evening, with_crop }

with test_tabs

// The colors all over the first patch in a terrace's lower row.
pub fn colors_of_a_patch(tab: BrowserTab, terrace: Plot, time: Str) -> List<TestColor> {
  corner = terrace.water().at(0.0, 0.76) + Vector { x: 4.0, y: -26.0 }
  places =
    List.filled_by(400, step => corner + Vector { x: F64(step % 20), y: F64(step / 20) } * 2.0)
  colors_in(tab, terrace, time, places)
}

// The water is about as blue as it's green.
pub fn is_leaf(color: TestColor) -> Bool { color.g > color.b + 30 }

pub fn is_gold(color: TestColor) -> Bool { color.r > 240 and color.g > 190 and color.b < 90 }

fn is_unripe_ear(color: TestColor) -> Bool {
  color.g > 230 and color.g > color.r > 210 and color.b > 150
}

test "rice fills out at each stage, comes into ear at the fourth, and is golden at the fifth" {
  set_time_limit(2m)
  season = after_catching(fourth_evening(), 0)
  shrine = Hill.steps.hillside().plots[0]
  var patches = List<List<TestColor>>()
  for stage in 0..=5 {
    rice = season.crop.rice.map(rice => Rice { ..rice, stage })
    tab = open_evening(with_crop(season, Crop { ..season.crop, rice, weeds: [] }))
    patches.push(colors_of_a_patch(tab, shrine, "after"))
    tab.close()
  }

  for stage in 1..=3 {
    expect patches[stage].count(is_leaf) > patches[stage - 1].count(is_leaf) + 15
  }

  expect patches.map(colors => colors.count(is_unripe_ear) > 10)
    == [false, false, false, false, true, false]
  expect patches.map(colors => colors.count(is_gold) > 10)
    == [false, false, false, false, false, true]
}
