// The dialog that holds the day still.
import widgets/dialog
import ./commands
import ./game
import ./guide

pub view Pause() {
  <dialog.Dialog
    class="paper"
    aria-label="Paused"
    on.close={game.resume()}
    on.keydown={commands.press_in_pause(event)}
  >
    <div class="stack">
      <h2>"Paused"</h2>
      <guide.Controls/>
      <guide.FieldNotes/>
      <div class="row">
        <button class="primary" autofocus on.click={game.resume()}>"Carry on"</button>
        <button on.click={game.start_over()}>"Start over"</button>
        <button class="ghost" on.click={game.show_menu(game.today.hill)}>"Menu"</button>
      </div>
    </div>
  </dialog.Dialog>
}
