// What the player's hands are doing.
import browser
import ./art/camera { Camera }
import ./pointers { Pointers }
import ./rules/day { Controls, Day }
import ./rules/keeper { Direction }
import ./rules/route { walk_toward }
import ./rules/vector { Vector }
import ./viewpoint

// Keys go by their place on the keyboard, so W, A, S and D are together in any layout.
table direction_of(code: Str) -> Direction? {
  "ArrowLeft" or "KeyA"  => :left
  "ArrowRight" or "KeyD" => :right
  "ArrowUp" or "KeyW"    => :up
  "ArrowDown" or "KeyS"  => :down
  else                   => none
}

const flap_key = "Space"

var held_keys = Set<Text>()
var pointing = Pointers()

pub live aim = @pointing.aim(viewpoint.in_play)

pub fn controls_for(day: Day) -> Controls {
  controls_from(@pointing, @held_keys, viewpoint.in_play, day)
}

pub fn controls_from(pointers: Pointers, keys: Set<Text>, camera: Camera, day: Day) -> Controls {
  place = pointers.aim(camera)
  Controls {
    walk: walk_for(pointers, place, keys, day),
    aim: place,
    is_flapping: pointers.is_flapping() or keys.has(flap_key),
  }
}

// A touch screen has no keys, so there the keeper walks after the finger that's leading.
fn walk_for(pointers: Pointers, place: Vector?, keys: Set<Text>, day: Day) -> List<Direction> {
  if place is some(goal) and pointers.leader is not none {
    return walk_toward(day.hillside, day.keeper.spot, goal)
  }

  Direction.all.filter(way => keys.any(code => direction_of(code) == way))
}

pub fn walks_or_flaps(event: KeyEvent) -> Bool {
  direction_of(event.code) is not none or event.code == flap_key
}

pub fn press_key(event: KeyEvent) {
  // A Mac doesn't report a key that's let go while Command is down.
  if event.meta { @held_keys = Set<Text>() }
  if event.ctrl or event.meta or event.alt { return }
  if not walks_or_flaps(event) { return }
  event.prevent_default()
  @held_keys.add(event.code)
}

pub fn release_key(event: KeyEvent) { @held_keys.swap_remove(event.code) }

// The fingers that come down to undo a pinch neither lead nor flap.
pub fn press_pointer(event: PointerEvent) {
  if viewpoint.pinch is none { @pointing.press(event, viewpoint.in_play) }
}

pub fn release_pointer(event: PointerEvent) { @pointing.release(event, viewpoint.in_play) }

// The picture's own events give the flag its aim, and take it away.
pub fn move_on_picture(event: PointerEvent) {
  @pointing.move_on_picture(event, viewpoint.in_play, pinch: viewpoint.pinch)
}

pub fn leave_picture(event: PointerEvent) { @pointing.leave_picture(event, viewpoint.in_play) }

// The whole window's events only note where the mouse is, for when a pause ends.
pub fn move_in_window(event: PointerEvent) {
  @pointing.move_in_window(event, pinch: viewpoint.pinch)
}

pub fn leave_window(event: PointerEvent) { @pointing.leave_window(event) }

// A key or a button that's let go while the game isn't listening is never reported.
pub fn let_go() {
  @held_keys = Set<Text>()
  @pointing.let_go(viewpoint.in_play)
}

pub fn begin_day() {
  let_go()
  @pointing.begin_day()
}

// The browser reports nothing of a mouse that's still, so this looks at what's under it.
pub action resume() {
  restart if running

  await next_draw()
  hoverer = @pointing.hoverer else return
  under = document.element_from_point(hoverer.at.x, hoverer.at.y) else return
  if under.id != "playfield" { return }
  box = under.get_bounding_client_rect()
  @pointing.resume(box.width, box.height, viewpoint.in_play)
}
