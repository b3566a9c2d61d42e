// The end of a season: its stars, each terrace's yield, and its first dawn beside its last evening.
import ./best_scores
import ./game
import ./pictures { Stars }
import ./rules/crop { Crop }
import ./rules/harvest { stage_of, star_marks, stars_for, yield_of }
import ./rules/season { Season }
import ./rules/tally { crop_in, rice_standing }
import ./seasons
import ./sheet { Comparison, Sheet }

pub view HarvestReport(season: Season) {
  live harvest = yield_of(season.crop)
  live hillside = season.hill.hillside()
  live first_crop = Crop(@hillside)

  <Sheet>
    view caption() {
      <small>"Harvest on {season.hill.title}"</small>
    }
    view title() {
      "A harvest of {@harvest.percent()}% "
      <Stars count={stars_for(@harvest.percent())}/>
    }
    view choices() {
      <button class="primary" on.click={game.show_menu(season.hill)}>"Menu"</button>
    }
    if seasons.has_failed_to_save(season.hill) {
      <p role="alert">"This browser couldn’t save your harvest. It will last until you leave."</p>
    }
    <p id="yield">
      "The terraces yield {@harvest.part.with_commas()} of a possible {@harvest.whole.with_commas()}. "
      "One star takes {star_marks[0]}%, two take {star_marks[1]}% and three take {star_marks[2]}%."
    </p>
    if best_scores.harvest_on(season.hill) is some(best) {
      <p id="best">"Your best harvest here is {best}%."</p>
    }
    for terrace in @hillside.terraces() key terrace.name {
      crop = crop_in(terrace, season.crop)
      <Comparison
        terrace={terrace}
        before={@first_crop}
        after={season.crop}
        captions={("First dawn", "Last evening")}
      >
        "{rice_standing(crop).part.with_noun("plant", "plants")} at stage {stage_of(crop)}: "
        <b>"a yield of {yield_of(crop).part}"</b>
      </Comparison>
    }
  </Sheet>
}
