// The keys that are pressed once, where those in input.stet are held down.
import widgets/shortcuts { Command }
import ./game { Screen }
import ./input
import ./sounds

type Order = pause | call_home | mute

var listener = shortcuts.Listener()

// The screen that was up when a key was last pressed afresh.
var pressed_on: Screen? = none

live all: List<Command<Order>> = [
  Command { id: Order.pause, label: "Pause", keys: "p" },
  Command { id: Order.pause, label: "Pause", keys: "escape" },
  Command { id: Order.call_home, label: "Call home early", keys: "h" },
  Command { id: Order.mute, label: "Sound on or off", keys: "m" },
]

pub fn press_key(event: KeyEvent) {
  // A key that walks or flaps does nothing else, whatever it types.
  claim if input.walks_or_flaps(event) {
    game.call_home never called and game.pause never called and sounds.toggle never called
  }

  if event.repeat or input.walks_or_flaps(event) { return }
  order = @listener.press(event, @all) else return
  match order {
    :pause => game.pause()
    :call_home => game.call_home()
    :mute => sounds.toggle()
  }
}

// A key that's still held from another screen mustn't press, close or scroll anything on this one.
pub fn disarm_held_key(event: KeyEvent) {
  if not event.repeat { @pressed_on = game.screen }
  if @pressed_on != game.screen { event.prevent_default() }
}
