// The bar along the top of the window. It stays over the sky, where it can't hide a warning.
import icons { Icon }
import widgets/tooltips
import ./game
import ./rules/advice { Advice, advice_for }
import ./rules/dawn { Date, season_days }
import ./rules/growth { clean_terraces, most_weeds_to_grow }
import ./rules/tally { rice_goal, score_of, weeding_goal }
import ./sounds

pub view Hud() {
  live score = score_of(game.today)
  live advice = advice_for(game.today)
  live is_daylight = game.today.phase() == :daylight

  <header class="hud">
    <div class="bar paper">
      <dl>
        <div id="clock">
          <dt>
            if @is_daylight { "Sunset in" } else { "Dark in" }
          </dt>
          <dd>{minutes_and_seconds(game.today.seconds_left())}</dd>
        </div>
        if game.today.dawn.date is some(date) {
          <SeasonReadings date={date} rice_percent={@score.rice_percent}/>
        } else {
          <Gauge id="weeds" label="Weeds eaten" percent={@score.weeds_percent} goal={weeding_goal}/>
          <Gauge id="rice" label="Rice standing" percent={@score.rice_percent} goal={rice_goal}/>
        }
        <div id="ducks">
          <dt>"Ducks"</dt>
          <dd>"{game.today.flock.out.size} out, {game.today.flock.home.size} home"</dd>
        </div>
      </dl>
      <Buttons can_call_home={@is_daylight}/>
    </div>
    <p role="status" class.urgent={@advice is :crowding(_)}>{words_for(@advice)}</p>
    <tooltips.Tooltips/>
  </header>
}

// A season's day has no stars, and so none of the gauges that mark their goals.
view SeasonReadings(date: Date, rice_percent: Int) {
  live clean = clean_terraces(game.today.hillside, game.today.crop).size

  <div id="day">
    <dt>"Day"</dt>
    <dd>"{date} of {season_days}"</dd>
  </div>
  <div id="clean">
    <dt>"Clean terraces"</dt>
    <dd>"{@clean} of {game.today.hillside.terraces().size}"</dd>
  </div>
  <div id="standing">
    <dt>"Rice"</dt>
    <dd>"{rice_percent}%"</dd>
  </div>
}

view Buttons(can_call_home: Bool) {
  <div class="buttons">
    <button
      class="ghost"
      aria-label="Call home"
      data-tip="Bring on the sunset"
      data-tip-keys="H"
      disabled={not can_call_home}
      on.click={game.call_home()}
    >
      <Icon name={icons.sunset}/>
      <span>"Call home"</span>
    </button>
    <button
      class="ghost icon"
      aria-label="Mute"
      aria-pressed={sounds.is_muted}
      data-tip="Mute"
      data-tip-keys="M"
      on.click={sounds.toggle()}
    >
      <Icon name={if sounds.is_muted { icons.volume_x } else { icons.volume_2 }}/>
    </button>
    <button
      class="ghost icon"
      aria-label="Pause"
      data-tip="Pause"
      data-tip-keys="P"
      on.click={game.pause()}
    >
      <Icon name={icons.pause}/>
    </button>
  </div>
}

// The notch in the bar marks the goal.
view Gauge(id: Literal, label: Str, percent: Int, goal: Int) {
  <div id={id}>
    <dt>{label}</dt>
    <dd>
      "{percent}%"
      <span class="gauge" class.met={percent >= goal}>
        <span class="level" style.width="{percent}%"></span>
        <span class="notch" style.left="{goal}%"></span>
      </span>
    </dd>
  </div>
}

fn minutes_and_seconds(seconds: Int) -> Text { "{seconds / 60}:{(seconds % 60).zero_pad(2)}" }

fn words_for(advice: Advice) -> Text {
  match advice {
    :crowding(terrace) => "Crowding in {terrace}! Move them on, or flap the flag."
    :all_home => "That’s everyone."
    :lead_home(still_out) =>
      "Sunset. Lead {still_out.with_noun("duck", "ducks")} back to the lantern."
    :fetch_strays(strays) => "{strays.with_noun("duck", "ducks")} can’t see the flag."
    :learn_controls => "Walk the banks, and lead the flock out of the pond with the flag."
    :well_weeded => "That’s enough for a star. Weed on, or call them home."
    :keep_moving => "Lead them over the purple weeds, and keep them moving."
    :all_clean => "Every terrace will grow. Weed on, or call them home."
    :weed_to_grow => "A terrace grows tonight if it has {most_weeds_to_grow} weeds or fewer."
  }
}
