table Tool | id: Int {
  mouse    | 1
  index    | 2
  middle   | 3
  thumb    | 4
}

// A tap puts a tool down if it's up, and lifts it if it's down.
type Step = tap(Tool) | slide(Tool)

// What a tool is for is settled as it comes down.
type Job = lead | flap

fn event_of(tool: Tool) -> PointerEvent { PointerEvent { id: tool.id, touch: tool != :mouse } }

test "through any gestures, each finger keeps the job that it came down to do" (steps: List<Step>) {
  var pointers = Pointers(), jobs = Map<Tool, Job>(), aim: Vector? = none
  for number, step in steps {
    place = Vector { x: F64(number) }
    is_led = jobs.values().has(:lead)
    match step {
      :tap(tool) if jobs.has(tool) => {
        pointers.release(event_of(tool))
        _ = jobs.swap_remove(tool)
      }
      :tap(tool) => {
        pointers.press(event_of(tool), place)
        jobs[tool] = if tool == :mouse or is_led { :flap } else { :lead }
        if tool == :mouse or not is_led { aim = place }
      }
      :slide(tool) => {
        pointers.move(event_of(tool), place)
        if tool == :mouse or jobs.get(tool) == :lead { aim = place }
      }
    }

    expect pointers.leader == Tool.all.first_where(tool => jobs.get(tool) == :lead)?.id
    expect (pointers.aim, pointers.is_flapping()) == (aim, jobs.values().has(:flap))
  }
}
