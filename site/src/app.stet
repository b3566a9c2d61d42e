// A game in which the player leads a flock of ducks through rice terraces.
import widgets/dialog
import ./commands
import ./day_report { DayReport }
import ./evening { Evening }
import ./game
import ./hud { Hud }
import ./input
import ./menu { Menu }
import ./pause { Pause }
import ./playfield { Playfield }
import ./waiting { Waiting }

fn press_key(event: KeyEvent) {
  commands.disarm_held_key(event)
  if game.screen != :playing { return }
  input.press_key(event)
  commands.press_in_play(event)
}

view Page() {
  <main
    on.keydown={press_key(event)}
    on.keyup={input.release_key(event)}
    on.pointermove={input.move_in_window(event)}
    on.pointerleave={input.leave_window(event)}
  >
    <Playfield/>
    match game.screen {
      :menu => <Menu/>
      :playing | :paused => <Hud/>
      :report => <DayReport day={game.today}/>
      :evening | :harvest => <Evening hill={game.today.hill}/>
    }
    if game.screen == :playing and not game.can_be_seen { <Waiting/> }
    if game.screen == :paused { <Pause/> }
    <dialog.ConfirmDialog/>
  </main>
}
