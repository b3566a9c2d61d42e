// The keys that are pressed once, where those in input.stet are held down.
import widgets/shortcuts { Command }
import ./game { Screen }
import ./input
import ./sounds

type Order = pause | call_home | mute

const pause_key = "p"

var listener = shortcuts.Listener()

// The screen that was up when a key was last pressed afresh.
var pressed_on: Screen? = none

// As a constant, this would stop the proof below, which can't show its keys to be well formed.
fn all() -> List<Command<Order>> {
  [
    Command { id: Order.pause, label: "Pause", keys: pause_key },
    Command { id: Order.pause, label: "Pause", keys: "escape" },
    Command { id: Order.call_home, label: "Call home early", keys: "h" },
    Command { id: Order.mute, label: "Sound on or off", keys: "m" },
  ]
}

// A key that walks or flaps does nothing else, whatever it types, and one that's held acts once.
fn may_give_an_order(event: KeyEvent) -> Bool {
  not event.repeat and not input.walks_or_flaps(event)
}

pub fn press_in_play(event: KeyEvent) {
  claim if input.walks_or_flaps(event) {
    game.call_home never called and game.pause never called and sounds.toggle never called
  }

  if not may_give_an_order(event) { return }
  order = @listener.press(event, all()) else return
  match order {
    :pause => game.pause()
    :call_home => game.call_home()
    :mute => sounds.toggle()
  }
}

// The page doesn't hear the keys that are pressed in a dialog, so the pause's come here. Escape
// ends a pause too, by closing it.
pub fn press_in_pause(event: KeyEvent) {
  claim if input.walks_or_flaps(event) { game.resume never called }

  disarm_held_key(event)
  if may_give_an_order(event) and shortcuts.keys_of(event) == pause_key { game.resume() }
}

// A key that's still held from another screen mustn't press, close or scroll anything on this one.
pub fn disarm_held_key(event: KeyEvent) {
  if not event.repeat { @pressed_on = game.screen }
  if @pressed_on != game.screen { event.prevent_default() }
}
