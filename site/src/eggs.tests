import test_tabs { BrowserTab, css, wait }
import ./testing/board_reader { read_board }
import ./testing/playing { call_home_at_once, idle_through_a_day, open_evening, reading, reopen }
import ./testing/samples { after_idling, idle_evening, with_two_out }

with test_tabs

fn eggs_shown(tab: BrowserTab) -> Text { tab.texts(css("#eggs b")).join("|") }

test "19 snails earn no egg" {
  tab = open_evening(idle_evening(snails: 19))
  expect eggs_shown(tab) == "0 eggs" and tab.is_disabled("Hatch an egg")
  expect tab.has_text(css("#eggs"), "19 snails caught this season")
}

test "of three eggs, two hatch tonight however often the page is reopened, and one tomorrow" {
  set_time_limit(2m)
  tab = open_evening(after_idling(idle_evening(snails: 19), snails: 43))
  for eggs in ["3 eggs", "2 eggs"] {
    expect eggs_shown(tab) == eggs
    tab.click("Hatch an egg")
    hatched = tab.screen()
    reopen(tab)
    expect tab.screen() == hatched
  }

  expect eggs_shown(tab) == "1 egg" and tab.is_disabled("Hatch an egg")
  expect tab.texts(css("#eggs li"))
    == ["Thunder joins the flock at dawn.", "Cloud joins the flock at dawn."]
  expect tab.is_visible("Counted through the gate: 12 of 12")

  tab.click("Next day")
  expect reading(tab, "ducks") == "0 out, 14 home"
  tab.click("Call home")
  wait(1250ms)
  expect read_board(tab, :steps) == "14 of 14"
  wait(2s)
  expect Set.of(tab.texts(css("#home b"))).size == 14
  tab.click("Hatch an egg")
  expect eggs_shown(tab) == "0 eggs" and tab.count(css("#eggs li")) == 1
}

test "two eggs on each of four evenings make 32 ducks, who all go out and are all counted home" {
  set_time_limit(2m)
  tab = open_evening(idle_evening(snails: 200, hill: :clouds))
  for evening in 1..=4 {
    if evening > 1 { call_home_at_once(tab) }
    tab.click("Hatch an egg")
    tab.click("Hatch an egg")
    tab.click("Next day")
  }

  expect reading(tab, "clock") == "1:30" and reading(tab, "ducks") == "0 out, 32 home"
  wait(12s)
  expect reading(tab, "ducks") == "32 out, 0 home"
  tab.click("Call home")
  wait(20s)
  expect tab.is_visible("Counted through the gate: 32 of 32")
  names = tab.texts(css("#home b"))
  expect names.size == 32 and Set.of(names).size == 32
  expect eggs_shown(tab) == "2 eggs" and tab.is_disabled("Hatch an egg")
}

// What the eggs' note says after its first sentence, which counts the snails.
fn end_of_note(tab: BrowserTab) -> Text {
  tab.texts(css("#eggs small")).join("|").cut_text("earn an egg. ").1 else panic("another note")
}

test "the note says whether an egg can be hatched, and if not, why" {
  set_time_limit(2m)
  tab = open_evening(idle_evening(snails: 60))
  expect end_of_note(tab) == "You may hatch up to 2 an evening, and the rest keep."
  for _ in 0..2 { tab.click("Hatch an egg") }
  expect eggs_shown(tab) == "1 egg" and end_of_note(tab) == "Only 2 can hatch in an evening."
  for _ in 0..4 { idle_through_a_day(tab) }
  expect end_of_note(tab) == "The season is over, so no more can hatch."
}

test "the note says so if there's no egg, or if a duck is still out" {
  set_time_limit(2m)
  expect end_of_note(open_evening(idle_evening())) == "There’s none to hatch."
  expect end_of_note(open_evening(with_two_out())) == "None can hatch unless every duck is home."
}
