// What the player's hands are doing.
import ./rules/day { Controls, Day }
import ./rules/keeper { Direction }
import ./rules/route { walk_toward }
import ./rules/vector { Vector }

// Keys go by their place on the keyboard, so W, A, S and D are together in any layout.
table direction_of(code: Str) -> Direction? {
  "ArrowLeft" or "KeyA"  => :left
  "ArrowRight" or "KeyD" => :right
  "ArrowUp" or "KeyW"    => :up
  "ArrowDown" or "KeyS"  => :down
  else                   => none
}

const flap_key = "Space"

var held_keys = Set<Text>()
var is_button_down = false

// The fingers on the screen, in the order that they came. The first one leads.
var fingers: List<Int> = []

// The place on the hillside that was last pointed at.
pub var aim: Vector? = none

pub fn controls_for(day: Day) -> Controls {
  Controls {
    walk: walk_for(day),
    aim: @aim,
    is_flapping: @is_button_down or @fingers.size > 1 or @held_keys.has(flap_key),
  }
}

// A touch screen has no keys, so there the keeper walks after the finger.
fn walk_for(day: Day) -> List<Direction> {
  if @aim is some(goal) and not @fingers.is_empty() {
    return walk_toward(day.hillside, day.keeper.spot, goal)
  }

  Direction.all.filter(way => @held_keys.any(code => direction_of(code) == way))
}

pub fn press_key(event: KeyEvent) {
  // A Mac doesn't report a key that's let go while Command is down.
  if event.meta { @held_keys = Set<Text>() }
  if event.ctrl or event.meta or event.alt { return }
  if direction_of(event.code) is none and event.code != flap_key { return }
  event.prevent_default()
  @held_keys.add(event.code)
}

pub fn release_key(event: KeyEvent) { @held_keys.swap_remove(event.code) }

pub fn press_pointer(event: PointerEvent, place: Vector) {
  if event.touch { @fingers.push(event.id) } else { @is_button_down = event.button == 0 }
  move_pointer(event, place)
}

pub fn move_pointer(event: PointerEvent, place: Vector) {
  if not event.touch or @fingers.first() == event.id { @aim = place }
}

pub fn release_pointer(event: PointerEvent) {
  if event.touch { @fingers.retain(id => id != event.id) } else { @is_button_down = false }
}

// A key or a button that's let go while the game isn't listening is never reported.
pub fn let_go() {
  @held_keys = Set<Text>()
  @is_button_down = false
  @fingers = []
  @aim = none
}
