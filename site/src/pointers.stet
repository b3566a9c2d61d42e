// What the mouse and the fingers on the screen are doing.
import ./rules/vector { Vector }

pub type Pointers {
  // The place on the hillside that was last pointed at.
  pub readonly aim: Vector? = none,
  is_button_down: Bool = false,
  // A finger is the leader or a flapper from when it comes down until it lifts.
  pub readonly leader: Int? = none,
  flappers: Set<Int> = Set(),
}

pub fn Pointers.new() -> Pointers { Pointers {} }

pub fn Pointers.is_flapping(self) -> Bool { @is_button_down or not @flappers.is_empty() }

pub fn Pointers.press(edit self, event: PointerEvent, place: Vector) {
  // A finger comes to lead only by touching the screen while none is leading.
  claim @leader == (if event.touch and old @leader is none { some(event.id) } else { old @leader })
  claim if event.touch and @leader != event.id { identical(@aim, old @aim) }

  if not event.touch {
    @is_button_down = event.button == 0
  } else if @leader is none {
    @leader = event.id
  } else {
    @flappers.add(event.id)
  }

  @move(event, place)
}

pub fn Pointers.move(edit self, event: PointerEvent, place: Vector) {
  // No finger but the leader ever moves the flag.
  claim @leader == old @leader
  claim if event.touch and @leader != event.id { identical(@aim, old @aim) }

  if not event.touch or @leader == event.id { @aim = place }
}

pub fn Pointers.release(edit self, event: PointerEvent) {
  // Lifting a finger never moves the flag, or hands it to another.
  claim @leader == (if event.touch and old @leader == event.id { none } else { old @leader })
  claim identical(@aim, old @aim)

  if not event.touch {
    @is_button_down = false
  } else if @leader == event.id {
    @leader = none
  } else {
    @flappers.swap_remove(event.id)
  }
}
