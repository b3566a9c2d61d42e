import test_tabs { BrowserTab, TestColor, wait }
import ../playing { color_over, open_menu }
import ../rules/hills { Hill }

with test_tabs

// The colors along the middle of a terrace's wall, where its label is.
fn colors_on_wall(tab: BrowserTab, terrace: Plot) -> List<TestColor> {
  middle = F64(terrace.left + terrace.right) / 2.0
  List.filled_by(81, step => color_over(tab, middle - 40.0 + F64(step), F64(terrace.top) + 18.0))
}

fn is_paper(color: TestColor) -> Bool { color.r > 240 and color.g > 230 and color.b > 200 }
fn is_ink(color: TestColor) -> Bool { color.r < 90 and color.g < 80 }

test "every terrace has a label with writing on it, and the pond has none" {
  set_time_limit(2m)
  hill = each(Hill.steps, Hill.heron, Hill.clouds)
  tab = open_menu()
  tab.click(hill.title)
  tab.click("Open the gate")
  wait(250ms)
  for terrace in hill.hillside().terraces() {
    colors = colors_on_wall(tab, terrace)
    expect colors.count(is_paper) >= 20 and colors.count(is_ink) >= 10
  }

  expect colors_on_wall(tab, hill.hillside().pond()).count(is_paper) < 10
}
