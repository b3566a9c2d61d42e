import test_tabs { BrowserTab, TestColor, wait }
import ../rules/hills { Hill }
import ../testing/playing { open_menu }
import ../testing/samples { after_weeding }
import ../testing/shots { color_over }
import ../testing/twin { twin_after }

with test_tabs

// The colors along the middle of a terrace's wall, where its label is.
fn colors_on_wall(tab: BrowserTab, terrace: Plot) -> List<TestColor> {
  middle = F64(terrace.left + terrace.right) / 2.0
  List.filled_by(81, step => color_over(tab, middle - 40.0 + F64(step), F64(terrace.top) + 18.0))
}

fn is_paper(color: TestColor) -> Bool { color.r > 240 and color.g > 230 and color.b > 200 }
fn is_ink(color: TestColor) -> Bool { color.r < 90 and color.g < 80 }

test "every terrace has a label with writing on it, and the pond has none" {
  set_time_limit(2m)
  hill = each(Hill.steps, Hill.heron, Hill.clouds)
  tab = open_menu()
  tab.click(hill.title)
  tab.click("Open the gate")
  wait(250ms)
  for terrace in hill.hillside().terraces() {
    colors = colors_on_wall(tab, terrace)
    expect colors.count(is_paper) >= 20 and colors.count(is_ink) >= 10
  }

  expect colors_on_wall(tab, hill.hillside().pond()).count(is_paper) < 10
}

fn is_green(color: TestColor) -> Bool { color.g > color.r + 30 and color.g > 220 }

test "in a season, a label turns green once five weeds or fewer are left" {
  set_time_limit(2m)
  var twin = twin_after(after_weeding(none, [0, 0, 0, 0]))
  [shrine, _, _, long] = twin.day.hillside.terraces().map(plot => plot) else panic("other terraces")
  twin.play_for(6)
  while weeds_left(long, twin.day.crop) > 5 {
    tab = twin.look()
    expect colors_on_wall(tab, long).count(is_green) == 0
    weed = twin.day.crop.weeds.first_where(weed => weed.is_growing() and long.covers(weed.at))
    twin.lead_to(weed?.at else panic("no weed"))
  }

  twin.lead_to(twin.day.hillside.gate())
  twin.play_for(8)
  tab = twin.look()
  expect colors_on_wall(tab, long).count(is_green) >= 20
  expect colors_on_wall(tab, shrine).count(is_green) == 0
}
