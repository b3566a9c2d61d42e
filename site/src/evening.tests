import test_tabs { css, wait }
import ./playing { call_home_at_once, open_menu, reopen, title_shown }

with test_tabs

test "five days of calling home at once get shorter and weedier, and speak of no stars" {
  set_time_limit(2m)
  tab = open_menu()
  expect not tab.is_visible("Continue")
  tab.click("New season")
  for index, daylight in ["1:30", "1:21", "1:12", "1:03", "0:54"] {
    if index > 0 { tab.click("Next day") }
    expect tab.texts(css(".hud dd"))
      == [daylight, "{index + 1} of 5", "0 of 4", "100%", "0 out, 12 home"]
    expect tab.count(css(".gauge")) == 0
    call_home_at_once(tab)
    expect title_shown(tab) == "Day {index + 1} of 5"
    expect tab.is_visible("Counted through the gate: 12 of 12")
    expect tab.texts(css("#growth"))
      == ["No rice grew today. It grows where 5 weeds or fewer are left."]
    expect tab.texts(css(".terrace b"))
      == (if index == 0 { [27, 17, 22, 36] } else { [50; 4] }).map(
        weeds => "Stayed at stage 0 of 5, with {weeds} weeds left"
      )
    expect not tab.screen().contains("star") and tab.count(css(".stars")) == 0
  }

  expect not tab.is_visible("Next day")
}

test "the menu shows a season that's under way, and continuing opens its last evening" {
  tab = open_menu()
  tab.click("Heron Hill")
  tab.click("New season")
  call_home_at_once(tab)
  report = tab.screen()
  tab.click("Menu")
  expect tab.texts(css(".season")) == ["Season: day 1 of 5 done"]
  expect tab.has_text("Heron Hill", "Season: day 1")
  reopen(tab, hill: :heron)
  expect tab.screen() == report
}
