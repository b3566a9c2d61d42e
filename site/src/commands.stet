// The keys that aren't held down: those that pause the game and call the flock home.
import widgets/shortcuts { Command }
import ./game

type Order = pause | call_home

var listener = shortcuts.Listener()

const all: List<Command<Order>> = [
  Command { id: Order.pause, label: "Pause", keys: "p" },
  Command { id: Order.pause, label: "Pause", keys: "escape" },
  Command { id: Order.call_home, label: "Call home early", keys: "h" },
]

pub fn press_key(event: KeyEvent) {
  if event.repeat { return }
  order = @listener.press(event, all) else return
  match order {
    :pause => game.pause()
    :call_home => game.call_home()
  }
}
