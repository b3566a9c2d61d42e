// The keys that are pressed once, where those in input.stet are held down.
import widgets/shortcuts { Command }
import ./game
import ./sounds

type Order = pause | call_home | mute

var listener = shortcuts.Listener()

const all: List<Command<Order>> = [
  Command { id: Order.pause, label: "Pause", keys: "p" },
  Command { id: Order.pause, label: "Pause", keys: "escape" },
  Command { id: Order.call_home, label: "Call home early", keys: "h" },
  Command { id: Order.mute, label: "Sound on or off", keys: "m" },
]

pub fn press_key(event: KeyEvent) {
  if event.repeat { return }
  order = @listener.press(event, all) else return
  match order {
    :pause => game.pause()
    :call_home => game.call_home()
    :mute => sounds.toggle()
  }
}
