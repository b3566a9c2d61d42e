// The first screen, which explains the game and offers the hillsides.
import widgets/dialog
import ./best_scores
import ./game
import ./guide
import ./pictures { Stars }
import ./rules/dawn { season_days }
import ./rules/harvest { stars_for, yield_of }
import ./rules/hills { Hill }
import ./rules/season { Season }
import ./rules/tally { rice_goal, weeding_goal }
import ./seasons

pub view Menu() {
  <section class="menu paper" aria-label="Menu">
    <div class="part">
      <h1>"Ducks " <i>"to the"</i> " Paddies"</h1>
      <p>
        "Ducks eat the weeds, but a crowd flattens the young rice. "
        "In a single day, clear {weeding_goal}% of the weeds, spare {rice_goal}% of the rice, "
        "and have every duck home by dark."
      </p>
      <guide.Controls/>
      <guide.FieldNotes/>
    </div>
    <div class="part">
      <div class="hills" role="group" aria-label="Hillside">
        for hill in Hill.all { <HillChoice hill={hill}/> }
      </div>
      <WaysToPlay hill={game.today.hill}/>
    </div>
  </section>
}

view WaysToPlay(hill: Hill) {
  live has_season = seasons.on(hill) is not none

  <div class="ways">
    <div role="group" aria-label="A single day">
      <small>"A single day"</small>
      <button class="primary" autofocus on.click={game.start(hill)}>"Open the gate"</button>
    </div>
    <div role="group" aria-label="A season">
      <small>"A season of {season_days} days"</small>
      if @has_season {
        <button on.click={game.continue_season(hill)}>"Continue"</button>
      }
      <button on.click={ask_to_start_season(hill)}>"New season"</button>
    </div>
  </div>
}

action ask_to_start_season(hill: Hill) {
  skip if running

  if seasons.on(hill) is some(season) and not season.is_over() {
    is_sure = await dialog.confirm(
      "Replace your season on {hill.title}?",
      detail: "You’ve finished day {season.date} of {season_days}. Its crop, its flock and its eggs will be lost.",
      accept: "Replace it",
      decline: "Keep it",
      is_destructive: true,
    )
    if not is_sure { return }
  }

  game.start_season(hill)
}

view HillChoice(hill: Hill) {
  live best = best_scores.day_on(hill)
  live saved = seasons.on(hill)

  <button
    class="plain"
    aria-label={hill.title}
    aria-pressed={hill == game.today.hill}
    on.click={game.show_menu(hill)}
  >
    <span class="line name"><b>{hill.title}</b><Stars count={@best?.stars() else 0}/></span>
    <span class="line">
      <small>"{hill.ducks} ducks, {hill.hillside().terraces().size} terraces"</small>
      if @best is some(best) {
        <small class="best">"{best.weeds_percent}% weeded, {best.rice_percent}% standing"</small>
      }
    </span>
    <span class="line">
      if @saved is some(season) { <small class="season">{progress_of(season)}</small> }
      if best_scores.harvest_on(hill) is some(harvest) {
        <small class="harvest">
          "Best harvest {harvest}% " <Stars count={stars_for(harvest)}/>
        </small>
      }
    </span>
  </button>
}

fn progress_of(season: Season) -> Text {
  if season.is_over() { return "Season over: {yield_of(season.crop).percent()}%" }
  "Season: day {season.date} of {season_days} done"
}
