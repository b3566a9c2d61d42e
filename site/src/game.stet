// The state of the game, and the loop that runs it.
import ./art/bubbles { Bubbles }
import ./best_scores
import ./graphics
import ./input
import ./rules/cues { counts_of, cues_between }
import ./rules/dawn { Dawn }
import ./rules/day { Day }
import ./rules/hills { Hill }
import ./rules/old_hand
import ./rules/season { Season }
import ./rules/tally { score_of }
import ./rules/ticker { Ticker }
import ./seasons
import ./sounds
import ./viewpoint

// A single day ends in its report, and a season's day in an evening.
pub type Screen = menu | playing | paused | report | evening | harvest

pub var screen = Screen.menu

// Behind the menu, this is a day that the old hand is working.
pub var today = old_hand.day_under_way(:steps)

// The ducks whose thoughts of snails are shown. The day knows nothing of this.
pub var snail_bubbles = Bubbles(@today)

// How things stood at the last frame, from which to tell what should be heard.
var last_counts = counts_of(@today)

// Whether the single day that has just ended was the best on its hillside.
pub var is_new_best = false

// Whether the day that has just ended was left out of its season.
pub var was_day_refused = false

var prefers_stillness = Window.matches_media("(prefers-reduced-motion: reduce)")

// A day that's being played waits for as long as a warning could go unseen.
pub live can_be_seen = viewpoint.pinch is none and graphics.can_paint_the_day

pub fn show_menu(hill: Hill) { begin(old_hand.day_under_way(hill), :menu) }

pub fn start(hill: Hill) { play(Day(hill)) }

pub fn start_over() { play(Day.from(@today.dawn)) }

pub fn start_season(hill: Hill) {
  seasons.drop(hill)
  play(Day.from(Dawn.first(hill, 1)))
}

pub fn continue_season(hill: Hill) {
  if seasons.on(hill) is some(season) { begin(season.still_life(), :evening) }
}

pub fn start_next_day(season: Season) {
  if season.next_dawn() is some(dawn) { play(Day.from(dawn)) }
}

pub fn show_harvest() { @screen = :harvest }

fn play(take day: Day) {
  sounds.wake()
  begin(day, :playing)
}

fn begin(take first: Day, next: Screen) {
  input.begin_day()
  viewpoint.go_to_left_end()
  @today = first
  @snail_bubbles = Bubbles(@today)
  @last_counts = counts_of(@today)
  @was_day_refused = false
  @screen = next
}

pub fn call_home() {
  @today.call_home()

  // The button is about to be disabled, and some browsers would send it no more keys.
  Window.focus("playfield")
}

pub fn pause() {
  if @screen != :playing { return }
  input.let_go()
  @screen = :paused
}

pub fn resume() {
  if @screen != :paused { return }
  @screen = :playing
  input.resume()
}

// A player who has gone to another window can't see a warning, so the day waits for them.
task pause_when_away {
  loop {
    await Window.wait_for(["blur", "visibilitychange"])
    pause()
  }
}

task run_the_day {
  run while (@screen == :playing and @can_be_seen) or (@screen == :menu and not @prefers_stillness)

  var clock = Ticker(), last_frame = await Window.next_frame()
  loop {
    now = await Window.next_frame()
    ticks = clock.ticks_in(now - last_frame)
    for _ in 0..ticks { advance() }

    // Bubbles change only at a tick that's painted, so none seems short-lived on a slow screen.
    if ticks > 0 { @snail_bubbles.follow(@today) }
    last_frame = now
    sound_changes()
    if @today.phase() == :night { end_day() }
  }
}

fn advance() {
  if @screen == :menu { return old_hand.work(edit @today) }
  controls = input.controls_for(@today)
  @today.advance(controls)
  viewpoint.follow(@today.flag)
}

fn sound_changes() {
  counts = counts_of(@today)
  if @screen == :playing {
    for cue in cues_between(@last_counts, counts) { sounds.play(cue) }
  }

  @last_counts = counts
}

fn end_day() {
  hill = @today.hill
  if @screen == :menu { return show_menu(hill) }
  if @today.dawn.date is not none {
    @screen = :evening
    @was_day_refused = not seasons.record(@today)
    return
  }

  @screen = :report
  @is_new_best = best_scores.offer_day(hill, score_of(@today))
}
