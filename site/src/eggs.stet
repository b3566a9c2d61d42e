// The eggs that a season has earned, and the button that hatches one.
import icons { Icon }
import ./pictures { Picture }
import ./rules/season { Obstacle, Season, most_hatchlings, snails_per_egg }
import ./seasons

pub view Eggs(season: Season) {
  live obstacle = season.obstacle_to_hatching()

  <section id="eggs" aria-label="Eggs">
    <Icon name={icons.egg}/>
    <div role="status">
      <b>{season.eggs().with_noun("egg", "eggs")}</b>
      <small>
        "{season.snails.with_noun("snail", "snails")} caught this season, "
        "and every {snails_per_egg} earn an egg. {words_for(@obstacle)}"
      </small>
    </div>
    <button disabled={@obstacle is not none} on.click={seasons.hatch(season.hill)}>
      "Hatch an egg"
    </button>
    if season.hatchlings > 0 {
      <ul>
        for duck in season.new_ducks() key duck.number {
          <li><Picture subject={:duck(duck.temper)}/>"{duck.name()} joins the flock at dawn."</li>
        }
      </ul>
    }
  </section>
}

fn words_for(obstacle: Obstacle?) -> Text {
  match obstacle {
    none => "You may hatch up to {most_hatchlings} an evening, and the rest keep."
    some(:season_over) => "The season is over, so no more can hatch."
    some(:ducks_out) => "None can hatch unless every duck is home."
    some(:enough_for_tonight) => "Only {most_hatchlings} can hatch in an evening."
    some(:no_egg) => "There’s none to hatch."
  }
}
