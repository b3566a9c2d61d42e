// The first screen, which explains the game and offers the hillsides.
import ./game
import ./guide
import ./rules/hills { Hill }

pub view Menu() {
  <section class="menu paper" aria-label="Menu">
    <h1>"Ducks " <i>"to the"</i> " Paddies"</h1>
    <p>
      "Ducks eat the weeds in a rice field, but a crowded flock flattens the young plants. "
      "Keep them moving, and have them home by dark."
    </p>
    <guide.Controls/>
    <guide.FieldNotes/>
    <div class="hills" role="group" aria-label="Hillside">
      for hill in Hill.all { <HillChoice hill={hill}/> }
    </div>
    <button class="primary" autofocus on.click={game.start(game.today.hill)}>
      "Open the gate"
    </button>
  </section>
}

view HillChoice(hill: Hill) {
  <button
    class="plain"
    aria-label={hill.title}
    aria-pressed={hill == game.today.hill}
    on.click={game.show_menu(hill)}
  >
    <b>{hill.title}</b>
    <small>"{hill.ducks} ducks, {hill.hillside().terraces().size} terraces"</small>
  </button>
}
