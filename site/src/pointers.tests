import ./art/camera { window_point }
import ./input { controls_from }
import ./rules/day { Day }

table Tool | id: Int {
  mouse    | 1
  index    | 2
  thumb    | 3
  ring     | 4
  pen      | 5
}

// A tap puts a tool down if it's up, and lifts it if it's down. A squeeze does the same to the
// pen's side button. A tool that's up can be withdrawn from the window.
type Step = tap(Tool) | slide(Tool) | squeeze | withdraw(Tool) | pause_and_resume

// What a tool is for is settled as it comes down. One that's down through a pause is idle.
type Job = lead | flap | idle

const laptop = Camera(1280, 800, 1.0)

// `button` is the one that has just changed, or -1 if none has.
fn event_of(tool: Tool, button: Int, is_down: Bool, point: Vector, camera: Camera) -> PointerEvent {
  PointerEvent {
    x: point.x,
    y: point.y,
    client_x: point.x,
    client_y: point.y,
    width: camera.width,
    height: camera.height,
    id: tool.id,
    touch: tool != :mouse and tool != :pen,
    pen: tool == :pen,
    button,
    pressure: if is_down { 0.5 } else { 0.0 },
  }
}

fn event_over(place: Vector, tool: Tool, button: Int, is_down: Bool) -> PointerEvent {
  event_of(tool, button, is_down, window_point(laptop, place), laptop)
}

// The place as it comes back from the window, which rounds it a little.
fn as_aimed(place: Vector) -> Vector { laptop.place_at(window_point(laptop, place)) }

// A move on the picture is one in the window too.
fn Pointers.move(edit self, event: PointerEvent, camera: Camera) {
  @move_on_picture(event, camera)
  @move_in_window(event)
}

fn Pointers.put_down(edit self, tool: Tool, place: Vector) {
  @press(event_over(place, tool, 0, true), laptop)
}

fn Pointers.drag(edit self, tool: Tool, place: Vector) {
  @move(event_over(place, tool, -1, true), laptop)
}

fn Pointers.lift(edit self, tool: Tool) { @release(event_over(Vector {}, tool, 0, false), laptop) }

fn Pointers.hover_pen(edit self, place: Vector) {
  @move(event_over(place, :pen, -1, false), laptop)
}

// The view slides before every step, and the aim has to follow the tool that last gave it.
test "through any gestures, each finger or pen keeps the job that it came down to do" (
  steps: List<Step>,
) {
  var pointers = Pointers(), jobs = Map<Tool, Job>(), aim: Vector? = none, is_squeezed = false
  var aimer: (Tool, Vector)? = none, in_the_air: (Tool, Vector)? = none
  for number, step in steps {
    camera = Camera(390, 844, 3.0).in_play(F64(number * 37 % 640))
    point = Vector { x: F64(number), y: 500.0 }
    if aimer is some((_, held_at)) { aim = camera.place_at(held_at) }
    is_led = jobs.values().has(:lead)
    (tool, button) = match step {
      :tap(tool) => (tool, 0)
      :slide(tool) => (tool, -1)
      :squeeze => (Tool.pen, 2)
      :withdraw(tool) => (tool, -1)
      :pause_and_resume => {
        pointers.let_go(camera)
        pointers.resume(camera.width, camera.height, camera)
        for held in jobs.keys() { jobs[held] = :idle }
        aimer = in_the_air
        if aimer is some((_, held_at)) { aim = camera.place_at(held_at) }
        expect (pointers.aim(camera), pointers.leader, pointers.is_flapping()) == (aim, none, false)
        continue
      }
    }

    // A browser reports a pointer's first press and its last release, and the rest as moves.
    was_pressed = jobs.has(tool) or (tool == :pen and is_squeezed)
    if step is :squeeze { is_squeezed = not is_squeezed }
    if step is :tap(_) and jobs.swap_remove(tool) is none {
      jobs[tool] = if tool == :mouse or is_led { :flap } else { :lead }
    }

    is_pressed = jobs.has(tool) or (tool == :pen and is_squeezed)
    is_leaving = step is :withdraw(_) and not is_pressed
    event = event_of(tool, button, jobs.has(tool), point, camera)
    match (was_pressed, is_pressed) {
      (false, true) => pointers.press(event, camera)
      (true, false) => pointers.release(event, camera)
      (false, false) if is_leaving => {
        pointers.leave_picture(event, camera)
        pointers.leave_window(event)
      }
      else => pointers.move(event, camera)
    }

    is_lifting = (was_pressed and not is_pressed) or (step is :tap(_) and not jobs.has(tool))
    is_free_pen = tool == :pen and not jobs.has(tool) and not is_led
    if is_leaving or (is_lifting and step is :tap(_) and tool != :mouse) {
      if aimer?.0 == tool { aimer = none }
      if is_leaving and in_the_air?.0 == tool { in_the_air = none }
    } else if not is_lifting and (tool == :mouse or jobs.get(tool) == :lead or is_free_pen) {
      aimer = (tool, point)
      in_the_air = if jobs.get(tool) == :lead { none } else { aimer }
      aim = camera.place_at(point)
    }

    expect pointers.leader == Tool.all.first_where(other => jobs.get(other) == :lead)?.id
    expect (pointers.aim(camera), pointers.is_flapping()) == (aim, jobs.values().has(:flap))
  }
}

const frog_terrace = Vector { x: 900.0, y: 500.0 }
const long_terrace = Vector { x: 640.0, y: 660.0 }

fn play(edit day: Day, pointers: Pointers, seconds: Int) {
  for _ in 0..seconds * 60 { day.advance(controls_from(pointers, Set(), laptop, day)) }
}

// A page test has no pen, so this gives the day the controls that the page would.
test "the keeper walks after a pen that touches, and stands still for one that hovers" {
  var day = Day(:steps), pointers = Pointers()
  pointers.put_down(:pen, frog_terrace)
  play(edit day, pointers, 1)
  expect day.keeper.spot.x == 680 and not day.flag.is_flapping

  pointers.put_down(:index, long_terrace)
  play(edit day, pointers, 1)
  expect day.flag.at.is_within(1.0, frog_terrace) and day.flag.is_flapping

  pointers.lift(:pen)
  pointers.lift(:index)
  stood = day.keeper.spot
  pointers.hover_pen(long_terrace)
  play(edit day, pointers, 2)
  expect day.flag.at.is_within(1.0, long_terrace) and not day.flag.is_flapping
  expect day.keeper.spot == stood
}

test "a flapping pen doesn't move the flag, however lightly it's pressed" {
  var pointers = Pointers()
  pointers.put_down(:index, long_terrace)
  pointers.press(event_over(frog_terrace, :pen, 0, false), laptop)
  pointers.lift(:index)
  pointers.move(event_over(frog_terrace, :pen, -1, false), laptop)
  expect pointers.aim(laptop) == as_aimed(long_terrace) and pointers.is_flapping()
}

test "a finger or a pen that's still down after a pause does nothing" {
  tool = each(Tool.index, Tool.pen)
  var pointers = Pointers()
  pointers.put_down(tool, long_terrace)
  pointers.let_go(laptop)
  pointers.resume(laptop.width, laptop.height, laptop)
  resumed = copy pointers
  pointers.drag(tool, frog_terrace)
  expect pointers == resumed and pointers.aim(laptop) == as_aimed(long_terrace)
}

test "a finger or a pen that came down before the day began does nothing" {
  var pointers = Pointers()
  pointers.drag(each(Tool.index, Tool.pen), frog_terrace)
  expect pointers == Pointers()
}

test "a pen leads if it lands with its side button held, or on its eraser" {
  var pointers = Pointers()
  pointers.press(event_over(frog_terrace, :pen, each(2, 5), true), laptop)
  expect pointers.leader == Tool.pen.id and pointers.aim(laptop) == as_aimed(frog_terrace)
}
