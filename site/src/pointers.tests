import ./input { controls_from }
import ./rules/day { Day }

table Tool | id: Int {
  mouse    | 1
  index    | 2
  thumb    | 3
  ring     | 4
  pen      | 5
}

// A tap puts a tool down if it's up, and lifts it if it's down. A squeeze does the same to the
// pen's side button.
type Step = tap(Tool) | slide(Tool) | squeeze

// What a tool is for is settled as it comes down.
type Job = lead | flap

// `button` is the one that has just changed, or -1 if none has.
fn event_of(tool: Tool, button: Int, is_down: Bool) -> PointerEvent {
  PointerEvent {
    id: tool.id,
    touch: tool != :mouse and tool != :pen,
    pen: tool == :pen,
    button,
    pressure: if is_down { 0.5 } else { 0.0 },
  }
}

fn Pointers.put_down(edit self, tool: Tool, place: Vector) {
  @press(event_of(tool, 0, true), place)
}

fn Pointers.drag(edit self, tool: Tool, place: Vector) { @move(event_of(tool, -1, true), place) }
fn Pointers.lift(edit self, tool: Tool) { @release(event_of(tool, 0, false)) }
fn Pointers.hover_pen(edit self, place: Vector) { @move(event_of(:pen, -1, false), place) }

test "through any gestures, each finger or pen keeps the job that it came down to do" (
  steps: List<Step>,
) {
  var pointers = Pointers(), jobs = Map<Tool, Job>(), aim: Vector? = none, is_squeezed = false
  for number, step in steps {
    place = Vector { x: F64(number) }
    is_led = jobs.values().has(:lead)
    (tool, button) = match step {
      :tap(tool) => (tool, 0)
      :slide(tool) => (tool, -1)
      :squeeze => (Tool.pen, 2)
    }

    // A browser reports a pointer's first press and its last release, and the rest as moves.
    was_pressed = jobs.has(tool) or (tool == :pen and is_squeezed)
    if step is :squeeze { is_squeezed = not is_squeezed }
    if step is :tap(_) and jobs.swap_remove(tool) is none {
      jobs[tool] = if tool == :mouse or is_led { :flap } else { :lead }
    }

    is_pressed = jobs.has(tool) or (tool == :pen and is_squeezed)
    event = event_of(tool, button, jobs.has(tool))
    match (was_pressed, is_pressed) {
      (false, true) => pointers.press(event, place)
      (true, false) => pointers.release(event)
      else => pointers.move(event, place)
    }

    is_lifting = (was_pressed and not is_pressed) or (step is :tap(_) and not jobs.has(tool))
    is_free_pen = tool == :pen and not jobs.has(tool) and not is_led
    if not is_lifting and (tool == :mouse or jobs.get(tool) == :lead or is_free_pen) { aim = place }

    expect pointers.leader == Tool.all.first_where(other => jobs.get(other) == :lead)?.id
    expect (pointers.aim, pointers.is_flapping()) == (aim, jobs.values().has(:flap))
  }
}

const frog_terrace = Vector { x: 900.0, y: 500.0 }
const long_terrace = Vector { x: 640.0, y: 660.0 }

fn play(edit day: Day, pointers: Pointers, seconds: Int) {
  for _ in 0..seconds * 60 { day.advance(controls_from(pointers, Set(), day)) }
}

// A page test has no pen, so this gives the day the controls that the page would.
test "the keeper walks after a pen that touches, and stands still for one that hovers" {
  var day = Day(:steps), pointers = Pointers()
  pointers.put_down(:pen, frog_terrace)
  play(edit day, pointers, 1)
  expect day.keeper.spot.x == 680 and not day.flag.is_flapping

  pointers.put_down(:index, long_terrace)
  play(edit day, pointers, 1)
  expect day.flag.at.is_within(1.0, frog_terrace) and day.flag.is_flapping

  pointers.lift(:pen)
  pointers.lift(:index)
  stood = day.keeper.spot
  pointers.hover_pen(long_terrace)
  play(edit day, pointers, 2)
  expect day.flag.at.is_within(1.0, long_terrace) and not day.flag.is_flapping
  expect day.keeper.spot == stood
}

test "a flapping pen doesn't move the flag, however lightly it's pressed" {
  var pointers = Pointers()
  pointers.put_down(:index, long_terrace)
  pointers.press(event_of(:pen, 0, false), frog_terrace)
  pointers.lift(:index)
  pointers.move(event_of(:pen, -1, false), frog_terrace)
  expect pointers.aim == long_terrace and pointers.is_flapping()
}

test "a finger or a pen that's still down after a pause does nothing" {
  var pointers = Pointers()
  pointers.drag(each(Tool.index, Tool.pen), frog_terrace)
  expect pointers == Pointers()
}

test "a pen leads if it lands with its side button held, or on its eraser" {
  var pointers = Pointers()
  pointers.press(event_of(:pen, each(2, 5), true), frog_terrace)
  expect pointers.leader == Tool.pen.id and pointers.aim == frog_terrace
}
