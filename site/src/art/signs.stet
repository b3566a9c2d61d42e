// What the picture tells the player. It's painted after the evening light, and so never dims.
import browser
import math { pi, tau }
import ../rules/crop { Crop, Rice, patch_radius }
import ../rules/day { Day }
import ../rules/flag { pole_reach }
import ../rules/rice { warning_ticks }
import ../rules/vector { Vector }
import ./brush { Pen, at_place, fill, jitter, oval, polygon, stroke, trace_oval, trace_to, write }
import ./yard

const amber = "#ffc400"
const red = "#ff3020"
const ink = "#33291f"

pub fn paint_warnings(pen: Pen, crop: Crop) {
  // Every patch that's warning gets its ring, wherever it is, and there are no other rings.
  claim every rice in crop.rice {
    if rice.patch.is_warning() {
      any paint_ring(_, place, share) returned _ { is_ring_of(rice, place, share) }
    }
  }

  claim before paint_ring(_, place, share) {
    any rice in crop.rice { is_ring_of(rice, place, share) }
  }

  for rice in crop.rice {
    if not rice.patch.is_warning() { continue }
    paint_ring(pen, rice.at, F64(rice.patch.warned_ticks()) / F64(warning_ticks))
  }
}

// Whether a ring at this place, and this full, shows the patch's warning. It's full just when the
// two seconds are over, and no plant falls before then.
spec fn is_ring_of(rice: Rice, place: Vector, share: F64) -> Bool {
  rice.patch.is_warning()
    and identical(place, rice.at)
    and share == F64(rice.patch.warned_ticks()) / 120.0
    and (share == 1.0) == rice.patch.is_warning_over()
}

// A ring fills like a clock while the warning runs, and turns red before the first plant falls.
fn paint_ring(pen: Pen, place: Vector, share: F64) {
  color = if share < 0.7 { amber } else { red }
  at_place(pen, place, () => {
    trace_oval(pen, 0.0, 0.0, patch_radius, patch_radius)
    if share >= 1.0 { fill(pen, "rgb(255 48 32 / 0.25)") }
    stroke(pen, "rgb(51 41 31 / 0.55)", 6.0)
    stroke(pen, "#fff6dc", 2.0)
    pen.begin_path()
    pen.arc(0, 0, patch_radius, -pi / 2.0, -pi / 2.0 + tau * share)
    stroke(pen, color, 6.0)
    oval(pen, color, 0.0, -patch_radius, 9.0, 9.0)
    write(pen, "!", 0.0, 1.0 - patch_radius, 14, ink)
  })
}

// A dotted line shows that the pointer is further off than the pole can reach.
pub fn paint_shortfall(pen: Pen, day: Day, aim: Vector) {
  if aim.is_within(pole_reach + 20.0, day.keeper.spot.vector()) { return }
  pen.begin_path()
  trace_to(pen, aim)
  trace_to(pen, day.flag.at)
  pen.set_line_dash([1.0, 10.0])
  stroke(pen, "rgb(255 255 255 / 0.8)", 3.0)
  pen.set_line_dash([])
}

// After sunset the lantern is lit, there's grain at the gate, and a board keeps the count.
pub fn paint_homecoming(pen: Pen, day: Day) {
  lit = min(F64(day.tick - day.sunset_at) / 60.0, 1.0)
  at_place(pen, day.hillside.gate(), () => {
    pen.global_alpha = lit
    paint_glow(pen, yard.lantern, 130.0)
    oval(pen, "#fff6cf", yard.lantern.x, yard.lantern.y, 5.5, 7.0)
    for grain in 0..24 {
      oval(
        pen,
        "#ffe07a",
        jitter(F64(grain)) * 28.0 - 22.0,
        jitter(F64(grain) + 0.5) * 26.0 - 11.0,
        1.4,
        1.0,
      )
    }

    paint_count(pen, day)
  })
}

// The board jumps as each duck goes by.
pub fn paint_count(pen: Pen, day: Day) {
  // The board says how many of the starting flock are no longer out, and nothing else.
  claim write called
  claim before write(text: words) {
    words == "{day.dawn.flock.size - day.flock.out.size} of {day.dawn.flock.size}"
  }

  jump = 1.0 + 0.25 * max(1.0 - F64(day.tick - day.last_counted_at) / 12.0, 0.0)
  pen.translate(-12, -72)
  pen.scale(jump, jump)
  pen.begin_path()
  pen.round_rect(-56, -42, 112, 34, 10)
  fill(pen, "#fdf6e3")
  polygon(pen, "#fdf6e3", [(-8.0, -9.0), (0.0, 0.0), (8.0, -9.0)])
  write(pen, "{day.flock.home.size} of {day.flock.size}", 0.0, -24.0, 21, ink)
}

fn paint_glow(pen: Pen, middle: Vector, radius: F64) {
  glow = pen.create_radial_gradient(middle.x, middle.y, 0, middle.x, middle.y, radius)
  glow.add_color_stop(0, "rgb(255 214 120 / 0.6)")
  glow.add_color_stop(1, "rgb(255 214 120 / 0)")
  trace_oval(pen, middle.x, middle.y, radius, radius)
  pen.fill_style = glow
  pen.fill()
}
