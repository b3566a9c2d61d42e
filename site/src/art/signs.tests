import test_tabs { BrowserTab }
import ../playing { canvas }
import ../rules/hills { Hill }
import ../rules/hillside { Plot }
import ../rules/tally { crop_in }
import ../twin { Twin, way_round }
import ./camera { bend }

with test_tabs

type Paint = amber | red | other

// `point` is in the picture, which is 1280 by 800, and sits as large as it can in mid-window.
fn paint_at(tab: BrowserTab, window: Vector, point: Vector) -> Paint {
  zoom = min(window.x / 1280.0, window.y / 800.0)
  pixel = window / 2.0 + (point - Vector { x: 640.0, y: 400.0 }) * zoom
  color = tab.color_at(canvas, pixel.x, pixel.y)
  match (color.r, color.g, color.b) {
    (255, 196, 0) => :amber
    (255, 48, 32) => :red
    else => :other
  }
}

// Checks a patch's ring at twelve places round the clock, and returns how many of them are filled.
// It leaves out those that a neighbor's ring overlaps, and the very tip of the filled part.
pub fn read_ring(tab: BrowserTab, rice: Rice, crop: Crop) -> Int {
  box = tab.bounding_box(canvas)
  window = Vector { x: box.width, y: box.height }
  share = F64(rice.patch.warned_ticks()) / 120.0
  paint: Paint = if share < 0.7 { :amber } else { :red }
  rivals = crop.rice.filter(other => other.at != rice.at and other.patch.is_warning())
  var filled = 0
  for hour in 0..12 {
    turn = (F64(hour) + 0.75) / 12.5
    point = bend(rice.at) + Vector { x: (turn * tau).sin(), y: -(turn * tau).cos() } * 33.0
    if (turn - share).abs() < 0.025 or rivals.any(other => bend(other.at).is_within(44.0, point)) {
      continue
    }

    expect (rice.at, hour, paint_at(tab, window, point))
      == (rice.at, hour, if turn < share { paint } else { :other })
    if turn < share { filled += 1 }
  }

  // Even a ring that has only just appeared has its badge.
  badge = bend(rice.at) - Vector { y: 40.0 }
  if not rivals.any(other => bend(other.at).is_within(44.0, badge)) {
    expect (rice.at, paint_at(tab, window, badge))
      == (rice.at, if share > 0.0 { paint } else { :other })
  }

  filled
}

// Reads the rings as soon as one on this terrace is showing, is half full, and is full.
fn watch_rings_fill(edit twin: Twin, terrace: Plot) {
  for stage in [1, 60, 120] {
    twin.play_until(
      day => crop_in(terrace, day.crop).rice.any(rice => rice.patch.warned_ticks() >= stage)
    )
    tab = twin.look()
    var filled = 0
    for rice in twin.day.crop.rice {
      if rice.patch.is_warning() or terrace.covers(rice.at) {
        filled += read_ring(tab, rice, twin.day.crop)
      }
    }

    if stage == 120 { expect filled >= 6 }
  }
}

test "on every terrace, by day and at dusk, a ring fills as its warning runs" {
  set_time_limit(4m)
  hill = each(Hill.steps, Hill.heron, Hill.clouds)
  terraces = hill.hillside().terraces()
  expect way_round(hill).sorted() == List.filled_by(terraces.size, index => index)
  var twin = Twin(hill)
  twin.play_for(8)
  for step, index in way_round(hill) {
    // The last two terraces are crowded after sunset.
    if step == terraces.size - 2 { twin.call_home() }
    twin.lead_to(terraces[index].water().at(0.5, 0.5))
    watch_rings_fill(edit twin, terraces[index])
  }
}

test "the rings are still over their patches when the window changes to a phone's" {
  set_time_limit(2m)
  var twin = Twin(:steps)
  twin.play_for(8)
  terrace = Hill.steps.hillside().plots[3]
  twin.lead_to(terrace.water().at(0.5, 0.5))
  twin.look().resize(844, 390, pixel_ratio: 3.0)
  watch_rings_fill(edit twin, terrace)
}
