// What the player's hands are doing.
import ./pointers { Pointers }
import ./rules/day { Controls, Day }
import ./rules/keeper { Direction }
import ./rules/route { walk_toward }
import ./rules/vector { Vector }

// Keys go by their place on the keyboard, so W, A, S and D are together in any layout.
table direction_of(code: Str) -> Direction? {
  "ArrowLeft" or "KeyA"  => :left
  "ArrowRight" or "KeyD" => :right
  "ArrowUp" or "KeyW"    => :up
  "ArrowDown" or "KeyS"  => :down
  else                   => none
}

const flap_key = "Space"

var held_keys = Set<Text>()
var pointing = Pointers()

pub live aim = @pointing.aim

pub fn controls_for(day: Day) -> Controls { controls_from(@pointing, @held_keys, day) }

pub fn controls_from(pointers: Pointers, keys: Set<Text>, day: Day) -> Controls {
  Controls {
    walk: walk_for(pointers, keys, day),
    aim: pointers.aim,
    is_flapping: pointers.is_flapping() or keys.has(flap_key),
  }
}

// A touch screen has no keys, so there the keeper walks after the finger that's leading.
fn walk_for(pointers: Pointers, keys: Set<Text>, day: Day) -> List<Direction> {
  if pointers.aim is some(goal) and pointers.leader is not none {
    return walk_toward(day.hillside, day.keeper.spot, goal)
  }

  Direction.all.filter(way => keys.any(code => direction_of(code) == way))
}

pub fn press_key(event: KeyEvent) {
  // A Mac doesn't report a key that's let go while Command is down.
  if event.meta { @held_keys = Set<Text>() }
  if event.ctrl or event.meta or event.alt { return }
  if direction_of(event.code) is none and event.code != flap_key { return }
  event.prevent_default()
  @held_keys.add(event.code)
}

pub fn release_key(event: KeyEvent) { @held_keys.swap_remove(event.code) }

pub fn press_pointer(event: PointerEvent, place: Vector) { @pointing.press(event, place) }
pub fn move_pointer(event: PointerEvent, place: Vector) { @pointing.move(event, place) }
pub fn release_pointer(event: PointerEvent) { @pointing.release(event) }

// A key or a button that's let go while the game isn't listening is never reported.
pub fn let_go() {
  @held_keys = Set<Text>()
  @pointing = Pointers()
}
