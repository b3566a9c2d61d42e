// A season's evening: the roll call, which terraces grew, and each one at dawn and at dusk.
import ./eggs { Eggs }
import ./game
import ./harvest_report { HarvestReport }
import ./rules/crop { ripe_stage }
import ./rules/dawn { season_days }
import ./rules/growth { clean_terraces, is_clean, most_weeds_to_grow, weeds_left }
import ./rules/harvest { stage_of }
import ./rules/hills { Hill }
import ./rules/hillside { Plot }
import ./rules/season { Season }
import ./rules/tally { crop_in }
import ./seasons
import ./sheet { Comparison, RollCall, Sheet, figures_for }

// Another tab may play on or start again while this one is showing, and this one follows it.
pub view Evening(hill: Hill) {
  live saved = seasons.on(hill)

  if @saved is some(season) {
    if game.screen == :harvest and season.is_over() {
      <HarvestReport season={season}/>
    } else {
      <EveningReport key={season.date} season={season}/>
    }
  } else {
    <Sheet>
      view caption() { <small>{hill.title}</small> }
      view title() { "This season has gone" }
      view choices() {
        <button class="primary" on.click={game.show_menu(hill)}>"Menu"</button>
      }
      <p role="alert">"It was replaced in another tab, or this browser’s data was cleared."</p>
    </Sheet>
  }
}

view EveningReport(season: Season) {
  <Sheet>
    view caption() { <small>"Evening on {season.hill.title}"</small> }
    view title() { "Day {season.date} of {season_days}" }
    view choices() {
      <button class="ghost" on.click={game.show_menu(season.hill)}>"Menu"</button>
      if season.is_over() {
        <button class="primary" on.click={game.show_harvest()}>"See the harvest"</button>
      } else {
        <button class="primary" on.click={game.start_next_day(season)}>"Next day"</button>
      }
    }
    if game.was_day_refused {
      <p role="alert">"This season moved on in another tab, so your day here wasn’t counted."</p>
    }
    if seasons.has_failed_to_save(season.hill) {
      <p role="alert">"This browser couldn’t save your season. It will last until you leave."</p>
    }
    <p id="growth">{growth_in(season)}</p>
    <Eggs season={season}/>
    <RollCall flock={season.flock} those_out="Sleeping out tonight"/>
    for terrace in season.hill.hillside().terraces() key terrace.name {
      <Comparison terrace={terrace} before={season.crop_at_dawn} after={season.crop}>
        <Growth terrace={terrace} season={season}/>
        {figures_for(crop_in(terrace, season.crop))}
      </Comparison>
    }
  </Sheet>
}

fn growth_in(season: Season) -> Text {
  hillside = season.hill.hillside()
  grew = clean_terraces(hillside, season.crop)
  rule = "It grows where {most_weeds_to_grow} weeds or fewer are left."
  if grew.is_empty() { return "No rice grew today. {rule}" }
  if grew.size == hillside.terraces().size { return "The rice grew in every terrace." }
  "The rice grew in {grew.map(terrace => terrace.name).join(", ")}. {rule}"
}

view Growth(terrace: Plot, season: Season) {
  stage = "stage {stage_of(crop_in(terrace, season.crop))} of {ripe_stage}"

  if is_clean(terrace, season.crop) {
    <b class="grew">"Grew to {stage}"</b>
  } else {
    <b>"Stayed at {stage}, with {weeds_left(terrace, season.crop)} weeds left"</b>
  }
}
