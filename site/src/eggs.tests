import test_tabs { BrowserTab, css, wait }
import ./art/board { read_board }
import ./playing { call_home_at_once, open_evening, reading, reopen }
import ./rules/season { after_catching }

with test_tabs

fn eggs_shown(tab: BrowserTab) -> Text { tab.texts(css("#eggs b")).join("|") }

test "19 snails earn no egg" {
  tab = open_evening(after_catching(none, 19))
  expect eggs_shown(tab) == "0 eggs" and tab.is_disabled("Hatch an egg")
  expect tab.has_text(css("#eggs"), "19 snails caught this season")
}

test "of three eggs, two hatch tonight however often the page is reopened, and one tomorrow" {
  set_time_limit(2m)
  tab = open_evening(after_catching(after_catching(none, 19), 43))
  for eggs in ["3 eggs", "2 eggs"] {
    expect eggs_shown(tab) == eggs
    tab.click("Hatch an egg")
    hatched = tab.screen()
    reopen(tab)
    expect tab.screen() == hatched
  }

  expect eggs_shown(tab) == "1 egg" and tab.is_disabled("Hatch an egg")
  expect tab.texts(css("#eggs li"))
    == ["Thunder joins the flock at dawn.", "Cloud joins the flock at dawn."]
  expect tab.is_visible("Counted through the gate: 12 of 12")

  tab.click("Next day")
  expect reading(tab, "ducks") == "0 out, 14 home"
  tab.click("Call home")
  wait(1250ms)
  expect read_board(tab, :steps) == "14 of 14"
  wait(2s)
  expect Set.of(tab.texts(css("#home b"))).size == 14
  tab.click("Hatch an egg")
  expect eggs_shown(tab) == "0 eggs" and tab.count(css("#eggs li")) == 1
}

test "two eggs on each of four evenings make 32 ducks, who all go out and are all counted home" {
  set_time_limit(2m)
  tab = open_evening(after_catching(none, 200, hill: :clouds))
  for evening in 1..=4 {
    if evening > 1 { call_home_at_once(tab) }
    tab.click("Hatch an egg")
    tab.click("Hatch an egg")
    tab.click("Next day")
  }

  expect reading(tab, "clock") == "1:30" and reading(tab, "ducks") == "0 out, 32 home"
  wait(12s)
  expect reading(tab, "ducks") == "32 out, 0 home"
  tab.click("Call home")
  wait(20s)
  expect tab.is_visible("Counted through the gate: 32 of 32")
  names = tab.texts(css("#home b"))
  expect names.size == 32 and Set.of(names).size == 32
  expect eggs_shown(tab) == "2 eggs" and tab.is_disabled("Hatch an egg")
}
