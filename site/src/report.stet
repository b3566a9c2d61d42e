// The evening's report: the stars, the roll call, and each terrace before and after.
import icons { Icon }
import ./game
import ./pictures { DuckPicture, Stars, TerracePicture }
import ./rules/crop { Crop }
import ./rules/day { Day }
import ./rules/duck { Duck }
import ./rules/hillside { Plot }
import ./rules/tally {
  Score, crop_in, rice_goal, rice_standing, score_of, snails_eaten, weeding_goal, weeds_eaten,
}

table verdict(stars: Int) -> Str {
  3    => "A day to be proud of"
  2    => "A good day’s work"
  1    => "Weeded, at a price"
  else => "The weeds won today"
}

pub view Report(day: Day) {
  live score = score_of(day)

  // The focus starts on the report and not on a button, which a key that's still held would press.
  <div class="evening" tabindex="-1" autofocus>
    <article class="paper">
      <header>
        <div>
          <small>"Evening on {day.hill.title}"</small>
          if game.is_new_best { <span class="badge success">"Your best day here"</span> }
          <h1>"{verdict(@score.stars())} " <Stars count={@score.stars()}/></h1>
        </div>
        <Choices day={day}/>
      </header>
      if game.has_failed_to_save {
        <p role="alert">"This browser couldn’t save your stars. They’ll last until you leave."</p>
      }
      <Goals score={@score}/>
      <h2>"Counted through the gate: {day.flock.home.size} of {day.flock.size}"</h2>
      <Roll id="home" ducks={day.flock.home}/>
      if not day.flock.out.is_empty() {
        <h2>"Still out, to be fetched by lantern: {day.flock.out.size}"</h2>
        <Roll id="out" ducks={day.flock.out}/>
      }
      for terrace in day.hillside.terraces() key terrace.name {
        <Comparison terrace={terrace} before={day.dawn.crop} after={day.crop}/>
      }
    </article>
  </div>
}

view Choices(day: Day) {
  live is_time_to_move_on = score_of(day).is_weeded() and day.hill.next() is not none

  <div class="row">
    <button class="ghost" on.click={game.show_menu(day.hill)}>"Menu"</button>
    <button class.primary={not @is_time_to_move_on} on.click={game.start(day.hill)}>
      "Play again"
    </button>
    if day.hill.next() is some(next) {
      <button class.primary={@is_time_to_move_on} on.click={game.start(next)}>
        "Next hillside"
      </button>
    }
  </div>
}

view Goals(score: Score) {
  <ul class="goals">
    <Goal is_met={score.is_weeded()} result="{score.weeds_percent}% of the weeds eaten">
      "The first star takes {weeding_goal}%."
    </Goal>
    <Goal is_met={score.is_spared()} result="{score.rice_percent}% of the rice standing">
      "After that, {rice_goal}% earns another."
    </Goal>
    <Goal
      is_met={score.is_all_home()}
      result={
        if score.is_all_home() {
          "Every duck home"
        } else {
          "{score.ducks_out.with_noun("duck", "ducks")} still out"
        }
      }
    >
      "After the first star, getting every duck home earns another."
    </Goal>
  </ul>
}

view Goal(is_met: Bool, result: Str, children: view()) {
  <li class.met={is_met}>
    <span role="img" aria-label={if is_met { "Met" } else { "Missed" }}>
      <Icon name={if is_met { icons.circle_check } else { icons.circle_x }}/>
    </span>
    <b>{result}</b>
    <small>children()</small>
  </li>
}

view Roll(id: Literal, ducks: List<Duck>) {
  <ol id={id} class="roll">
    for place, duck in ducks key duck.number {
      <li style.animation-delay="{place * 60}ms">
        <DuckPicture temper={duck.temper}/>
        <b>{duck.name()}</b>
        <small>{duck.weeds_eaten.with_noun("weed", "weeds")}</small>
      </li>
    }
  </ol>
}

view Comparison(terrace: Plot, before: Crop, after: Crop) {
  crop = crop_in(terrace, after)
  weeds = weeds_eaten(crop)
  rice = rice_standing(crop)

  <section class="terrace">
    <h2>{terrace.name}</h2>
    <p>
      "{weeds.part} of {weeds.whole} weeds eaten, {rice.part} of {rice.whole} plants standing, "
      "{snails_eaten(crop).with_noun("snail", "snails")} caught"
    </p>
    <figure>
      <TerracePicture terrace={terrace} crop={before} label="{terrace.name} before"/>
      <figcaption>"Before"</figcaption>
    </figure>
    <figure>
      <TerracePicture terrace={terrace} crop={after} label="{terrace.name} after"/>
      <figcaption>"After"</figcaption>
    </figure>
  </section>
}
