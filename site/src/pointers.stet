// What the mouse, the fingers and a pen are doing. A pen that's on the screen counts as a finger.
import ./art/camera { Camera }
import ./rules/vector { Vector }

// The browser's numbers for the mouse's main button or a pen's tip, and for a pen's side button.
const main_button = 0
const side_button = 2

// The hillside can move beneath a pointer that's still, so that is kept as a point of the window.
// Once the pointer has gone, what's kept is the place on the hillside where it left off.
type Target = under(id: Int, point: Vector) | left_at(place: Vector)

// The mouse or a hovering pen, and where it is in the window.
pub data Hoverer { id: Int, at: Vector }

pub type Pointers {
  target: Target? = none,
  // What takes up the aim after a pause. There's none if a finger has aimed since it last moved.
  pub readonly hoverer: Hoverer? = none,
  is_button_down: Bool = false,
  // A finger is the leader or a flapper from when it comes down until it lifts.
  pub readonly leader: Int? = none,
  flappers: Set<Int> = Set(),
}
  claim if @leader is some(id) { not @flappers.has(id) }

pub fn Pointers.new() -> Pointers { Pointers {} }

// The place on the hillside that's being pointed at, or that last was.
pub fn Pointers.aim(self, camera: Camera) -> Vector? {
  match try @target {
    :under(_, point) => camera.place_at(point)
    :left_at(place) => place
  }
}

pub fn Pointers.is_flapping(self) -> Bool { @is_button_down or not @flappers.is_empty() }

pub fn Pointers.press(edit self, event: PointerEvent, camera: Camera) {
  // A finger comes to lead only by touching the screen while none is leading.
  spec is_new_leader = lands(event) and old @leader is none and not (old @flappers).has(event.id)
  claim @leader == (if is_new_leader { some(event.id) } else { old @leader })
  claim @may_have_aimed(event) or identical(@target, old @target)
  claim if is_mouse(event) or @leader == event.id { @follows(event, camera) }

  if is_mouse(event) { @is_button_down = event.button == main_button }
  if lands(event) and @leader != event.id and not @flappers.has(event.id) {
    if @leader is none { @leader = event.id } else { @flappers.add(event.id) }
  }

  @point(event, camera)
}

pub fn Pointers.move(edit self, event: PointerEvent, camera: Camera) {
  // A pen's tip may take the lead or give it up, but no move hands it from one finger to another.
  claim is_change_of_tip(event) or @leader == old @leader
  claim @leader == old @leader or @leader is none or old @leader is none
  claim every id in old @flappers { @leader != id }
  claim @may_have_aimed(event) or identical(@aim(camera), old @aim(camera))

  // The mouse, the leader, and a pen that hovers while none leads, aim at what's under them.
  claim if @may_have_aimed(event) and not is_change_of_tip(event) { @follows(event, camera) }

  if not is_change_of_tip(event) { return @point(event, camera) }
  if event.pressure > 0.0 { @press(event, camera) } else { @release(event, camera) }
}

pub fn Pointers.release(edit self, event: PointerEvent, camera: Camera) {
  // Lifting a finger never moves the flag, or hands it to another.
  spec is_leader = (event.touch or event.pen) and old @leader == event.id
  claim @leader == (if is_leader { none } else { old @leader })
  claim identical(@aim(camera), old @aim(camera))

  // The aim that the leader gave stays on the hillside from then on, however the view moves.
  claim if is_leader and old @is_aimed_by(event) {
    every later: Camera { identical(@aim(later), old @aim(camera)) }
  }

  if is_mouse(event) {
    @is_button_down = false
  } else if @leader == event.id {
    @leader = none
    @leave(event, camera)
  } else {
    @flappers.swap_remove(event.id)
  }
}

// A pointer that has left the picture points at nothing, so its aim stays on the hillside.
pub fn Pointers.leave(edit self, event: PointerEvent, camera: Camera) {
  if @target is some(:under(id, point)) and id == event.id {
    @target = :left_at(camera.place_at(point))
  }
}

// At a pause, every finger counts as lifted and the button as let go.
pub fn Pointers.let_go(edit self, camera: Camera) {
  claim @leader is none and not @is_flapping()

  // The aim stays at its place on the hillside, however the view moves.
  claim every later: Camera { identical(@aim(later), old @aim(camera)) }

  self = Pointers { target: @aim(camera).map(place => Target.left_at(place)), hoverer: @hoverer }
}

pub fn Pointers.begin_day(edit self) {
  claim @leader is none and not @is_flapping() and every camera: Camera { @aim(camera) is none }

  self = Pointers { hoverer: @hoverer }
}

// Notes a move anywhere in the window, even over the bar or a dialog.
pub fn Pointers.track(edit self, event: PointerEvent) {
  claim identical(self, Pointers { ..old self, hoverer: @hoverer })
  claim if is_mouse(event) { identical(@hoverer, some(hoverer_of(event))) }
  claim if event.touch and not event.pen { identical(self, old self) }

  if @is_hovering(event) and not is_change_of_tip(event) { @hoverer = hoverer_of(event) }
}

pub fn Pointers.lose_track(edit self, event: PointerEvent) {
  if @hoverer?.id == event.id { @hoverer = none }
}

// Goes on after a pause, with the hoverer over a picture of this size, which fills the window.
pub fn Pointers.resume(edit self, width: F64, height: F64, camera: Camera) {
  claim match old @hoverer {
    some(hoverer) => @follows(hoverer.as_event(width, height), camera)
    none => identical(self, old self)
  }

  hoverer = @hoverer else return
  @target = :under(hoverer.id, point_of(hoverer.as_event(width, height), camera))
}

fn hoverer_of(event: PointerEvent) -> Hoverer {
  Hoverer { id: event.id, at: Vector { x: event.client_x, y: event.client_y } }
}

fn Hoverer.as_event(self, width: F64, height: F64) -> PointerEvent {
  PointerEvent { id: @id, x: @at.x, y: @at.y, width, height }
}

// Whether the aim is this pointer's, and is whatever is under it however the view moves.
spec fn Pointers.follows(self, event: PointerEvent, camera: Camera) -> Bool {
  point = point_of(event, camera)
  @is_aimed_by(event)
    and every later: Camera { identical(@aim(later), some(later.place_at(point))) }
}

spec fn Pointers.is_aimed_by(self, event: PointerEvent) -> Bool {
  @target is some(:under(id, _)) and id == event.id
}

// No finger but the leader ever moves the flag. A pen may do so from the air, while none is
// leading.
spec fn Pointers.may_have_aimed(self, event: PointerEvent) -> Bool {
  if event.pen and @leader is none { return event.pressure == 0.0 and not @flappers.has(event.id) }
  @leader == event.id or not (event.touch or event.pen)
}

fn Pointers.point(edit self, event: PointerEvent, camera: Camera) {
  if @leader != event.id and not @is_hovering(event) { return }
  @target = :under(event.id, point_of(event, camera))
  @hoverer = if @leader == event.id { none } else { hoverer_of(event) }
}

// Whether this is the mouse, or a pen that may aim from the air. A pen that was held down through a
// pause is no longer a flapper, but it still has pressure.
fn Pointers.is_hovering(self, event: PointerEvent) -> Bool {
  is_mouse(event)
    or (event.pen and event.pressure == 0.0 and not @flappers.has(event.id) and @leader is none)
}

// The canvas is stretched over its element, which may not be quite the window's size.
fn point_of(event: PointerEvent, camera: Camera) -> Vector {
  Vector { x: event.x * (camera.width / event.width), y: event.y * (camera.height / event.height) }
}

fn is_mouse(event: PointerEvent) -> Bool { not event.touch and not event.pen }

// Whether this press puts something on the screen. A pen's side button can be pressed in the air.
fn lands(event: PointerEvent) -> Bool {
  event.touch or (event.pen and (event.button != side_button or event.pressure > 0.0))
}

// While a pen's side button is held, the browser reports its tip landing or lifting as a move.
fn is_change_of_tip(event: PointerEvent) -> Bool { event.pen and event.button == main_button }
