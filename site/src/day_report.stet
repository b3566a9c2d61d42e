// A single day's report: the stars, the roll call, and each terrace before and after.
import icons { Icon }
import ./best_scores
import ./game
import ./pictures { Stars }
import ./rules/day { Day }
import ./rules/tally { Score, crop_in, rice_goal, score_of, weeding_goal }
import ./sheet { Comparison, RollCall, Sheet, figures_for }

table verdict(stars: Int) -> Str {
  3    => "A day to be proud of"
  2    => "A good day’s work"
  1    => "Weeded, at a price"
  else => "The weeds won today"
}

pub view DayReport(day: Day) {
  live score = score_of(day)

  <Sheet>
    view caption() {
      <small>"Evening on {day.hill.title}"</small>
      if game.is_new_best { <span class="badge success">"Your best day here"</span> }
    }
    view title() {
      "{verdict(@score.stars())} " <Stars count={@score.stars()}/>
    }
    view choices() { <Choices day={day}/> }
    if best_scores.has_failed_to_save_days {
      <p role="alert">"This browser couldn’t save your stars. They’ll last until you leave."</p>
    }
    <Goals score={@score}/>
    <RollCall flock={day.flock} those_out="Still out, to be fetched by lantern"/>
    for terrace in day.hillside.terraces() key terrace.name {
      <Comparison terrace={terrace} before={day.dawn.crop} after={day.crop}>
        {figures_for(crop_in(terrace, day.crop))}
      </Comparison>
    }
  </Sheet>
}

view Choices(day: Day) {
  live is_time_to_move_on = score_of(day).is_weeded() and day.hill.next() is not none

  <button class="ghost" on.click={game.show_menu(day.hill)}>"Menu"</button>
  <button class.primary={not @is_time_to_move_on} on.click={game.start(day.hill)}>
    "Play again"
  </button>
  if day.hill.next() is some(next) {
    <button class.primary={@is_time_to_move_on} on.click={game.start(next)}>"Next hillside"</button>
  }
}

view Goals(score: Score) {
  <ul class="goals">
    <Goal is_met={score.is_weeded()} result="{score.weeds_percent}% of the weeds eaten">
      "The first star takes {weeding_goal}%."
    </Goal>
    <Goal is_met={score.is_spared()} result="{score.rice_percent}% of the rice standing">
      "After that, {rice_goal}% earns another."
    </Goal>
    <Goal
      is_met={score.is_all_home()}
      result={
        if score.is_all_home() {
          "Every duck home"
        } else {
          "{score.ducks_out.with_noun("duck", "ducks")} still out"
        }
      }
    >
      "After the first star, getting every duck home earns another."
    </Goal>
  </ul>
}

view Goal(is_met: Bool, result: Str, children: view()) {
  <li class.met={is_met}>
    <span role="img" aria-label={if is_met { "Met" } else { "Missed" }}>
      <Icon name={if is_met { icons.circle_check } else { icons.circle_x }}/>
    </span>
    <b>{result}</b>
    <small>children()</small>
  </li>
}
