// Opens the page, plays it, and reads its words.
import json
import test_tabs { BrowserTab, css, open_blank_tab, wait }
import ../art/camera { bend }
import ../rules/hills { Hill }
import ../rules/save { Save }
import ../rules/season { Season }
import ../rules/vector { Vector }

pub const canvas = css("#playfield")

// In a window of this size, one unit of the picture is one pixel.
pub fn open_menu(
  has_touch: Bool = false,
  has_less_motion: Bool = false,
  frame_rate: Int = 4,
) -> BrowserTab {
  tab = open_blank_tab()
  if has_touch { tab.add_touch_screen() }
  if has_less_motion { tab.set_reduced_motion(true) }
  tab.resize(1280, 800)
  tab.set_frame_rate(frame_rate)
  tab.visit("/")
  tab
}

// Starts on Grandmother's Steps, where the keeper stands at (500, 580).
pub fn open_game(has_touch: Bool = false, has_less_motion: Bool = false) -> BrowserTab {
  tab = open_menu(has_touch: has_touch, has_less_motion: has_less_motion)
  tab.click("Open the gate")
  tab
}

pub fn point_at(tab: BrowserTab, x: F64, y: F64) {
  point = bend(Vector { x, y })
  tab.point_at(canvas, point.x, point.y)
}

pub fn hold(tab: BrowserTab, key: Str, time: Duration) {
  tab.key_down(key)
  wait(time)
  tab.key_up(key)
}

pub fn flag_is_over(tab: BrowserTab, place: Str) -> Bool {
  tab.name_of(canvas) == "The rice terraces. The flag is over {place}."
}

// What the bar shows for "clock", "weeds", "rice" or "ducks".
pub fn reading(tab: BrowserTab, id: Str) -> Text { tab.texts(css("#{id} dd")).join("|") }

pub fn advice_shown(tab: BrowserTab) -> Text { tab.texts(css(".hud p")).join("|") }

// Gathers the flock in the pond, and then holds the flag still over Long Terrace.
pub fn lead_into_the_rice(tab: BrowserTab) {
  point_at(tab, 450.0, 660.0)
  wait(8s)
  point_at(tab, 600.0, 660.0)
}

// Opens the page in a browser that has this season saved, and goes to its last evening.
pub fn open_evening(season: Season, has_touch: Bool = false) -> BrowserTab {
  tab = open_menu(has_touch: has_touch)
  store(tab, season)
  reopen(tab, hill: season.hill)
  tab
}

pub fn store(tab: BrowserTab, season: Season) {
  tab.store(:local, "season-{season.hill.name}", json.encode(Save { season }))
}

pub fn reopen(tab: BrowserTab, hill: Hill = :steps) {
  tab.reload()
  tab.click(hill.title)
  tab.click("Continue")
}

// Ends a day in which no duck has gone out yet.
pub fn call_home_at_once(tab: BrowserTab) {
  tab.click("Call home")
  wait(3s)
}

// Goes from one evening of a season to the next.
pub fn idle_through_a_day(tab: BrowserTab) {
  tab.click("Next day")
  call_home_at_once(tab)
}

pub fn title_shown(tab: BrowserTab) -> Text { tab.texts(css("h1")).join("|") }
