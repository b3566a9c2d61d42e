// What the mouse, the fingers and a pen are doing. A pen that's on the screen counts as a finger.
//
// The flag's aim comes from `target` alone, which a day opens without. It changes in three ways:
// - A pointer takes it by pressing or moving on the picture, if it's the leading finger, the mouse,
//   or a pen that hovers while no finger leads.
// - It's left on the hillside when the finger lifts or the pointer leaves the picture, and at a
//   pause.
// - After a pause, the `hoverer` takes it up again.
import ./art/camera { Camera, Pinch }
import ./rules/vector { Vector }

// The browser's numbers for the mouse's main button or a pen's tip, and for a pen's side button.
const main_button = 0
const side_button = 2

// A pointer, and where it is in the window, in CSS pixels.
pub data Position { id: Int, at: Vector }

// The hillside can move beneath a pointer that's still, so what's kept is where the pointer is, and
// the `stretch` of the canvas that it's over. Once it has gone, what's kept is the place on the
// hillside where it left off.
type Target = under(pointer: Position, stretch: Vector) | left_at(place: Vector)

pub type Pointers {
  target: Target? = none,
  // The mouse or a hovering pen, wherever in the window it last moved. There's none once it has
  // left the window, or a finger has aimed since.
  pub readonly hoverer: Position? = none,
  is_button_down: Bool = false,
  // A finger is the leader or a flapper from when it comes down until it lifts.
  pub readonly leader: Int? = none,
  flappers: Set<Int> = Set(),
}
  claim if @leader is some(id) { not @flappers.has(id) }

pub fn Pointers.new() -> Pointers { Pointers {} }

// The place on the hillside that's being pointed at, or that last was.
pub fn Pointers.aim(self, camera: Camera) -> Vector? {
  match try @target {
    :under(pointer, stretch) => place_under(pointer, stretch, camera)
    :left_at(place) => place
  }
}

pub fn Pointers.is_flapping(self) -> Bool { @is_button_down or not @flappers.is_empty() }

pub fn Pointers.press(edit self, event: PointerEvent, camera: Camera, pinch: Pinch? = none) {
  // A finger comes to lead only by touching the screen while none is leading.
  spec is_new_leader = lands(event) and old @leader is none and not (old @flappers).has(event.id)
  claim @leader == (if is_new_leader { some(event.id) } else { old @leader })
  claim @may_have_aimed(event) or identical(@target, old @target)
  claim if is_mouse(event) or @leader == event.id {
    @follows(position_of(event, pinch), stretch_of(event.width, event.height, camera))
  }

  if is_mouse(event) { @is_button_down = event.button == main_button }
  if lands(event) and @leader != event.id and not @flappers.has(event.id) {
    if @leader is none { @leader = event.id } else { @flappers.add(event.id) }
  }

  // A press says where the mouse is, just as a move does.
  @move_in_window(event, pinch: pinch)
  @aim_with(event, camera, pinch)
}

pub fn Pointers.move_on_picture(
  edit self,
  event: PointerEvent,
  camera: Camera,
  pinch: Pinch? = none,
) {
  // A pen's tip may take the lead or give it up, but no move hands it from one finger to another.
  claim is_change_of_tip(event) or @leader == old @leader
  claim @leader == old @leader or @leader is none or old @leader is none
  claim every id in old @flappers { @leader != id }
  claim @may_have_aimed(event) or identical(@aim(camera), old @aim(camera))

  // The mouse, the leader, and a pen that hovers while none leads, aim at what's under them.
  claim if @may_have_aimed(event) and not is_change_of_tip(event) {
    @follows(position_of(event, pinch), stretch_of(event.width, event.height, camera))
  }

  if not is_change_of_tip(event) { return @aim_with(event, camera, pinch) }
  if event.pressure > 0.0 { @press(event, camera, pinch: pinch) } else { @release(event, camera) }
}

pub fn Pointers.release(edit self, event: PointerEvent, camera: Camera) {
  // Lifting a finger never moves the flag, or hands it to another.
  spec is_leader = (event.touch or event.pen) and old @leader == event.id
  claim @leader == (if is_leader { none } else { old @leader })
  claim identical(@aim(camera), old @aim(camera))

  // The aim that the leader gave stays on the hillside from then on, however the view moves.
  claim if is_leader and old @is_aimed_by(event.id) {
    every later: Camera { identical(@aim(later), old @aim(camera)) }
  }

  if is_mouse(event) {
    @is_button_down = false
  } else if @leader == event.id {
    @leader = none
    @leave_picture(event, camera)
  } else {
    @flappers.swap_remove(event.id)
  }
}

// A pointer that has left the picture points at nothing, so its aim stays on the hillside.
pub fn Pointers.leave_picture(edit self, event: PointerEvent, camera: Camera) {
  if @target is some(:under(pointer, stretch)) and pointer.id == event.id {
    @target = :left_at(place_under(pointer, stretch, camera))
  }
}

// At a pause, every finger counts as lifted and the button as let go.
pub fn Pointers.let_go(edit self, camera: Camera) {
  claim @leader is none and not @is_flapping()

  // The aim stays at its place on the hillside, however the view moves.
  claim every later: Camera { identical(@aim(later), old @aim(camera)) }

  self = Pointers { target: @aim(camera).map(place => Target.left_at(place)), hoverer: @hoverer }
}

pub fn Pointers.begin_day(edit self) {
  claim @leader is none and not @is_flapping() and every camera: Camera { @aim(camera) is none }

  self = Pointers { hoverer: @hoverer }
}

// Notes the hoverer. Every move comes here, whether it's over the picture, the bar or a dialog.
pub fn Pointers.move_in_window(edit self, event: PointerEvent, pinch: Pinch? = none) {
  claim identical(self, Pointers { ..old self, hoverer: @hoverer })
  claim if is_mouse(event) { identical(@hoverer, some(position_of(event, pinch))) }
  claim if event.touch and not event.pen { identical(self, old self) }

  if @is_hovering(event) and not is_change_of_tip(event) { @hoverer = position_of(event, pinch) }
}

pub fn Pointers.leave_window(edit self, event: PointerEvent) {
  if @hoverer?.id == event.id { @hoverer = none }
}

// Goes on after a pause, with the hoverer over a canvas of this size, which fills the window.
pub fn Pointers.resume(edit self, width: F64, height: F64, camera: Camera) {
  claim match old @hoverer {
    some(hoverer) => @follows(hoverer, stretch_of(width, height, camera))
    none => identical(self, old self)
  }

  hoverer = @hoverer else return
  @target = :under(hoverer, stretch_of(width, height, camera))
}

// Whether the aim is this pointer's, and is whatever is under it however the view moves.
spec fn Pointers.follows(self, pointer: Position, stretch: Vector) -> Bool {
  point = Vector { x: pointer.at.x * stretch.x, y: pointer.at.y * stretch.y }
  @is_aimed_by(pointer.id)
    and every later: Camera { identical(@aim(later), some(later.place_at(point))) }
}

spec fn Pointers.is_aimed_by(self, id: Int) -> Bool {
  @target is some(:under(pointer, _)) and pointer.id == id
}

// No finger but the leader ever moves the flag. A pen may do so from the air, while none is
// leading.
spec fn Pointers.may_have_aimed(self, event: PointerEvent) -> Bool {
  if event.pen and @leader is none { return event.pressure == 0.0 and not @flappers.has(event.id) }
  @leader == event.id or not (event.touch or event.pen)
}

// Gives the aim to a pointer that's on the picture, if it may have it. A pause mustn't hand a
// finger's aim back to the mouse, so the hoverer is then forgotten until it moves again.
fn Pointers.aim_with(edit self, event: PointerEvent, camera: Camera, pinch: Pinch?) {
  if @leader != event.id and not @is_hovering(event) { return }
  @target = :under(position_of(event, pinch), stretch_of(event.width, event.height, camera))
  if @leader == event.id { @hoverer = none }
}

// Whether this is the mouse, or a pen that may aim from the air. A pen that was held down through a
// pause is no longer a flapper, but it still has pressure.
fn Pointers.is_hovering(self, event: PointerEvent) -> Bool {
  is_mouse(event)
    or (event.pen and event.pressure == 0.0 and not @flappers.has(event.id) and @leader is none)
}

// A mouse keeps its place on the screen as a pinch is undone, so this is where it will be by then.
fn position_of(event: PointerEvent, pinch: Pinch?) -> Position {
  at = Vector { x: event.client_x, y: event.client_y }
  Position { id: event.id, at: pinch?.on_screen(at) else at }
}

// The canvas is stretched over an element of this size, which may not be quite the camera's.
fn stretch_of(width: F64, height: F64, camera: Camera) -> Vector {
  Vector { x: camera.width / width, y: camera.height / height }
}

fn place_under(pointer: Position, stretch: Vector, camera: Camera) -> Vector {
  camera.place_at(Vector { x: pointer.at.x * stretch.x, y: pointer.at.y * stretch.y })
}

fn is_mouse(event: PointerEvent) -> Bool { not event.touch and not event.pen }

// Whether this press puts something on the screen. A pen's side button can be pressed in the air.
fn lands(event: PointerEvent) -> Bool {
  event.touch or (event.pen and (event.button != side_button or event.pressure > 0.0))
}

// While a pen's side button is held, the browser reports its tip landing or lifting as a move.
fn is_change_of_tip(event: PointerEvent) -> Bool { event.pen and event.button == main_button }
