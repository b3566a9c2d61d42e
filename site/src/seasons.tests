import json
import test_tabs { BrowserTab, css, role, wait }
import ./rules/save { Save }
import ./rules/season { Season }
import ./rules/vector { Vector }
import ./testing/playing {
  call_home_at_once, hold, idle_through_a_day, lead_into_the_rice, open_evening, open_menu, reading,
  reopen, store, title_shown,
}
import ./testing/samples { after_weeding, idle_evening, nearly_ripe, tomorrow }
import ./testing/shots { color_over, keeper_is_at }
import ./testing/terrace_pictures { is_purple }

with test_tabs

test "an unfinished season is replaced only after a yes" {
  tab = open_evening(idle_evening())
  tab.click("Menu")
  saved = tab.stored(:local, "season-steps")
  tab.click("New season")
  expect tab.is_visible("Replace your season on Grandmother’s Steps?")
  tab.click("Keep it")
  expect tab.is_visible("Continue") and tab.stored(:local, "season-steps") == saved

  tab.click("New season")
  tab.click("Replace it")
  expect reading(tab, "day") == "1 of 5"
  wait(250ms)
  hold(tab, "right", 1s)
  expect keeper_is_at(tab, 680, 580)
  call_home_at_once(tab)
  expect title_shown(tab) == "Day 1 of 5" and tab.count(role(:alert)) == 0
}

test "Enter that's held down on New season doesn't answer the question" {
  tab = open_evening(idle_evening())
  tab.click("Menu")
  saved = tab.stored(:local, "season-steps")
  tab.focus("New season")
  tab.key_down("enter")
  for _ in 0..5 { tab.key_repeat("enter") }
  tab.key_up("enter")
  expect tab.is_visible("Replace it") and tab.stored(:local, "season-steps") == saved
}

test "a finished season is replaced without a question, and its best harvest stays" {
  tab = open_evening(nearly_ripe([4, 4, 4, 4]))
  idle_through_a_day(tab)
  tab.click("Menu")
  tab.click("New season")
  expect reading(tab, "day") == "1 of 5"
  tab.reload()
  expect tab.texts(css(".harvest")) == ["Best harvest 80% ★★☆"] and tab.count(css(".season")) == 0
}

// Whether the field has the very weeds that the season's next dawn should, and the bar its figures.
fn is_at_dawn_after(tab: BrowserTab, season: Season) -> Bool {
  dawn = tomorrow(season)
  in_view =
    dawn.crop.weeds.filter(weed => not weed.at.is_within(30.0, Vector { x: 500.0, y: 550.0 }))

  tab.texts(css(".hud dd")) == ["1:12", "3 of 5", "0 of 4", "100%", "0 out, 12 home"]
    and in_view.all(weed => is_purple(color_over(tab, weed.at.x, weed.at.y, above: 1.0)))
}

fn play_half_a_day(tab: BrowserTab) {
  lead_into_the_rice(tab)
  wait(28s)
  expect reading(tab, "standing") != "100%"
}

test "leaving in mid-day or starting over goes back to the same dawn, whatever else is played" {
  set_time_limit(4m)
  season = after_weeding(after_weeding(none, [0, 0, 0, 0]), [0, 5, 2, 1])
  tab = open_evening(season)
  (report, saved) = (tab.screen(), tab.stored(:local, "season-steps"))
  tab.click("Next day")
  expect is_at_dawn_after(tab, season)
  play_half_a_day(tab)
  tab.press("p")
  tab.click("Start over")
  expect is_at_dawn_after(tab, season)
  play_half_a_day(tab)

  tab.reload()
  tab.click("Open the gate")
  expect tab.texts(css(".hud dd")) == ["1:30", "0%", "100%", "0 out, 12 home"]
  call_home_at_once(tab)
  tab.click("Menu")
  tab.click("Heron Hill")
  tab.click("New season")
  call_home_at_once(tab)
  expect tab.stored(:local, "season-steps") == saved

  reopen(tab)
  expect tab.screen() == report
  tab.click("Next day")
  expect is_at_dawn_after(tab, season)
}

test "a page that's reopened every evening saves the same season as one that plays straight on" {
  set_time_limit(4m)
  var saves = List<Text?>()
  for is_reopened in [false, true] {
    tab = open_evening(idle_evening(snails: 20))
    tab.click("Hatch an egg")
    for _ in 0..2 {
      if is_reopened { reopen(tab) }
      tab.click("Next day")
      lead_into_the_rice(tab)
      wait(4s)
      tab.press("h")
      wait(31s)
    }

    expect title_shown(tab) == "Day 3 of 5" and tab.count(css("#out li")) > 0
    saves.push(tab.stored(:local, "season-steps"))
    tab.close()
  }

  expect saves[0] == saves[1]
}

const best_day = `{"by_hill":{"steps":{"weeds_percent":91,"rice_percent":98,"ducks_out":0}}}`

fn shows_best_day(tab: BrowserTab) -> Bool {
  tab.texts(css(".name .stars"))[0] == "★★★"
    and tab.texts(css(".best")) == ["91% weeded, 98% standing"]
    and tab.stored(:local, "bests") == best_day
}

test "an old best day outlasts a whole season, and a save of nonsense costs only its own season" {
  set_time_limit(2m)
  tab = open_menu()
  tab.store(:local, "bests", best_day)
  store(tab, idle_evening(hill: :heron))
  tab.reload()
  expect shows_best_day(tab)
  tab.click("New season")
  call_home_at_once(tab)
  for _ in 0..4 { idle_through_a_day(tab) }
  tab.click("See the harvest")
  tab.click("Menu")
  expect shows_best_day(tab) and tab.count(css(".season")) == 2

  tab.store(:local, "season-steps", "quack")
  tab.reload()
  expect shows_best_day(tab) and tab.texts(css(".harvest")) == ["Best harvest 0% ☆☆☆"]
  expect tab.texts(css(".season")) == ["Season: day 1 of 5 done"] and not tab.is_visible("Continue")
  tab.click("New season")
  call_home_at_once(tab)
  expect title_shown(tab) == "Day 1 of 5" and tab.count(role(:alert)) == 0
}

const failure = "This browser couldn’t save your season. It will last until you leave."

test "if saving fails, each report says so, and the season goes on to its harvest" {
  set_time_limit(2m)
  tab = open_evening(idle_evening(snails: 20))
  tab.set_storage_full(true)
  tab.click("Hatch an egg")
  expect tab.texts(role(:alert)) == [failure]
  for date in 2..=5 {
    tab.click("Next day")
    expect reading(tab, "ducks") == "0 out, 13 home" and not tab.has_text(css("body"), "save")
    call_home_at_once(tab)
    expect title_shown(tab) == "Day {date} of 5" and tab.texts(role(:alert)) == [failure]
  }

  tab.click("See the harvest")
  expect tab.has_text(role(:alert), "couldn’t save your harvest")
  tab.click("Menu")
  expect tab.texts(css(".harvest")) == ["Best harvest 0% ☆☆☆"]
}

test "a season that couldn't replace the saved one is played on, and saved once there's room" {
  set_time_limit(2m)
  tab = open_evening(idle_evening(date: 4))
  tab.set_storage_full(true)
  tab.click("Menu")
  tab.click("New season")
  tab.click("Replace it")
  call_home_at_once(tab)
  expect title_shown(tab) == "Day 1 of 5" and tab.texts(role(:alert)) == [failure]
  tab.set_storage_full(false)
  idle_through_a_day(tab)
  expect tab.count(role(:alert)) == 0
  reopen(tab)
  expect title_shown(tab) == "Day 2 of 5"
}

test "two tabs that play the same day count it once, and share their eggs" {
  set_time_limit(2m)
  first = open_evening(idle_evening(snails: 60))
  second = open_menu()
  second.click("Continue")
  first.click("Next day")
  second.click("Next day")
  first.click("Call home")
  wait(1s)
  call_home_at_once(second)
  expect title_shown(first) == "Day 2 of 5" and first.count(role(:alert)) == 0
  expect title_shown(second) == "Day 2 of 5"
  expect second.has_text(role(:alert), "your day here wasn’t counted")

  for tab in [first, second] { tab.click("Hatch an egg") }
  for tab in [first, second] {
    expect tab.texts(css("#eggs b")) == ["1 egg"] and tab.is_disabled("Hatch an egg")
  }
}

test "a save that's spoiled in mid-day is written afresh that evening" {
  tab = open_evening(idle_evening())
  tab.click("Next day")
  tab.store(:local, "season-steps", "quack", is_heard: each(true, false))
  call_home_at_once(tab)
  reopen(tab)
  expect title_shown(tab) == "Day 2 of 5"
}

test "a day whose season another tab has replaced says so, and leads to the menu" {
  tab = open_evening(idle_evening())
  tab.click("Next day")
  tab.store(:local, "season-steps", json.encode(Save {}), is_heard: each(true, false))
  call_home_at_once(tab)
  expect title_shown(tab) == "This season has gone"
  tab.click("Menu")
  expect tab.is_visible("New season") and not tab.is_visible("Continue")
}

// Plays one idle day on the first hillside, two on the second and three on the third.
fn open_menu_with_three_seasons() -> BrowserTab {
  tab = open_menu()
  for days_after_the_first, hill in Hill.all {
    tab.click(hill.title)
    tab.click("New season")
    call_home_at_once(tab)
    for _ in 0..days_after_the_first { idle_through_a_day(tab) }
    tab.click("Menu")
  }

  tab.reload()
  tab
}

// What the menu says of each hillside's season.
fn seasons_shown(tab: BrowserTab) -> List<Text> {
  List.filled_by(
    3,
    index => tab.texts(css(".hills button:nth-child({index + 1}) .season")).join(""),
  )
}

test "each hillside's season is saved under its own name, and is no use to another hillside" {
  set_time_limit(2m)
  tab = open_menu_with_three_seasons()
  expect seasons_shown(tab)
    == ["Season: day 1 of 5 done", "Season: day 2 of 5 done", "Season: day 3 of 5 done"]
  expect tab.stored_keys(:local).sorted() == ["season-clouds", "season-heron", "season-steps"]

  tab.store(:local, "season-clouds", tab.stored(:local, "season-heron"))
  tab.reload()
  expect seasons_shown(tab) == ["Season: day 1 of 5 done", "Season: day 2 of 5 done", ""]
}

test "only the season that couldn't be saved says so" {
  set_time_limit(2m)
  tab = open_menu_with_three_seasons()
  tab.set_storage_full(true)
  tab.click("Heron Hill")
  tab.click("Continue")
  idle_through_a_day(tab)
  expect title_shown(tab) == "Day 3 of 5" and tab.texts(role(:alert)) == [failure]
  for (hill, date) in [(Hill.steps, 1), (Hill.clouds, 3)] {
    tab.click("Menu")
    tab.click(hill.title)
    tab.click("Continue")
    expect title_shown(tab) == "Day {date} of 5" and tab.count(role(:alert)) == 0
  }
}
