// A game in which the player leads a flock of ducks through rice terraces.
import ./game
import ./hud { Hud }
import ./input
import ./menu { Menu }
import ./report { Report }
import ./stage { Stage }

view Page() {
  <main
    on.keydown={if game.screen == :playing { input.press_key(event) }}
    on.keyup={input.release_key(event)}
  >
    <Stage/>
    match game.screen {
      :menu => <Menu/>
      :playing | :paused => <Hud/>
      :report => <Report day={game.today}/>
    }
  </main>
}
