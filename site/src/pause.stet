// The dialog that holds the day still.
import widgets/dialog
import widgets/shortcuts
import ./commands
import ./game
import ./guide
import ./input

// The page doesn't hear the keys that are pressed in a dialog.
fn press_key(event: KeyEvent) {
  claim if input.walks_or_flaps(event) { game.resume never called }

  commands.disarm_held_key(event)
  if event.repeat or input.walks_or_flaps(event) { return }
  if shortcuts.keys_of(event) == "p" { game.resume() }
}

pub view Pause() {
  <dialog.Dialog
    class="paper"
    aria-label="Paused"
    on.close={game.resume()}
    on.keydown={press_key(event)}
  >
    <div class="stack">
      <h2>"Paused"</h2>
      <guide.Controls/>
      <guide.FieldNotes/>
      <div class="row">
        <button class="primary" autofocus on.click={game.resume()}>"Carry on"</button>
        <button on.click={game.start_over()}>"Start over"</button>
        <button class="ghost" on.click={game.show_menu(game.today.hill)}>"Menu"</button>
      </div>
    </div>
  </dialog.Dialog>
}
