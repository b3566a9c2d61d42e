// What the picture tells the player. It's painted after the evening light, and so never dims.
import browser
import math { pi, tau }
import ../rules/crop { Crop, Rice, patch_radius }
import ../rules/day { Day }
import ../rules/flag { pole_reach }
import ../rules/hillside { Area }
import ../rules/rice { warning_ticks }
import ../rules/vector { Vector }
import ./brush { Pen, at_place, fill, jitter, oval, polygon, stroke, trace_oval, trace_to, write }
import ./camera { bend }
import ./yard

const amber = "#ffc400"
const red = "#ff3020"
const ink = "#33291f"

// How far a ring's paint goes from its middle, and how far in from the window's edge a sign is.
const ring_reach = patch_radius + 3.0
const sign_inset = 36.0

pub fn paint_warnings(pen: Pen, view: Area, crop: Crop) {
  // Every patch that's warning gets its ring, wherever it is, and there are no other rings.
  claim every rice in crop.rice {
    if rice.patch.is_warning() {
      any paint_ring(_, place, share) returned _ { is_ring_of(rice, place, share) }
    }
  }

  claim before paint_ring(_, place, share) {
    any rice in crop.rice { is_ring_of(rice, place, share) }
  }

  // Where the view cuts a ring off, a sign stands in for it. No sign goes over a ring.
  claim paint_edge_signs called
  claim before paint_edge_signs() { not paint_ring returned _ }
  claim before paint_edge_signs(_, seen, signed) {
    identical(seen, view) and identical(signed, crop)
  }

  paint_edge_signs(pen, view, crop)
  for rice in crop.rice {
    if rice.patch.is_warning() { paint_ring(pen, rice.at, share_of(rice)) }
  }
}

fn share_of(rice: Rice) -> F64 { F64(rice.patch.warned_ticks()) / F64(warning_ticks) }

fn color_of(share: F64) -> Literal {
  if share < 0.7 { amber } else { red }
}

// Whether a ring at this place, and this full, shows the patch's warning. It's full just when the
// two seconds are over, and no plant falls before then.
spec fn is_ring_of(rice: Rice, place: Vector, share: F64) -> Bool {
  rice.patch.is_warning()
    and identical(place, rice.at)
    and share == F64(rice.patch.warned_ticks()) / 120.0
    and (share == 1.0) == rice.patch.is_warning_over()
}

// A ring fills like a clock while the warning runs, and turns red before the first plant falls.
fn paint_ring(pen: Pen, place: Vector, share: F64) {
  color = color_of(share)
  at_place(pen, place, () => {
    trace_oval(pen, 0.0, 0.0, patch_radius, patch_radius)
    if share >= 1.0 { fill(pen, "rgb(255 48 32 / 0.25)") }
    stroke(pen, "rgb(51 41 31 / 0.55)", 6.0)
    stroke(pen, "#fff6dc", 2.0)
    pen.begin_path()
    pen.arc(0, 0, patch_radius, -pi / 2.0, -pi / 2.0 + tau * share)
    stroke(pen, color, 6.0)
    oval(pen, color, 0.0, -patch_radius, 9.0, 9.0)
    write(pen, "!", 0.0, 1.0 - patch_radius, 14, ink)
  })
}

// A close view leaves half of the hillside out, and no plant may fall there unannounced. The
// patches of a row have their signs in much the same place, so the fullest goes on top.
fn paint_edge_signs(pen: Pen, view: Area, crop: Crop) {
  // No warning goes unseen: its ring is between the sides of the view, or it has a sign.
  claim every rice in crop.rice {
    if rice.patch.is_warning() and is_cut_off(rice, view) {
      any paint_sign_for(_, _, signed) returned _ { identical(signed, rice) }
    }
  }

  claim before paint_sign_for(_, seen, signed) {
    identical(seen, view) and signed.patch.is_warning() and is_cut_off(signed, view)
  }

  for rice in crop.rice.sorted_by(rice => rice.patch.warned_ticks()) {
    x = bend(rice.at).x
    is_in_view = not (x - ring_reach < view.left or x + ring_reach > view.right)
    if rice.patch.is_warning() and not is_in_view { paint_sign_for(pen, view, rice) }
  }
}

spec fn is_cut_off(rice: Rice, view: Area) -> Bool {
  bend(rice.at).x - 36.0 < view.left or bend(rice.at).x + 36.0 > view.right
}

fn paint_sign_for(pen: Pen, view: Area, rice: Rice) {
  // The sign is just inside the edge that cuts the ring off, level with the ring, and as full.
  spec is_left = bend(rice.at).x - 36.0 < view.left
  claim paint_edge_sign called
  claim before paint_edge_sign(_, x, y, side, share) {
    identical((x, side), if is_left { (view.left + 36.0, -1.0) } else { (view.right - 36.0, 1.0) })
      and identical(y, bend(rice.at).y)
      and share == F64(rice.patch.warned_ticks()) / 120.0
  }

  point = bend(rice.at)
  if point.x - ring_reach < view.left {
    paint_edge_sign(pen, view.left + sign_inset, point.y, -1.0, share_of(rice))
  } else {
    paint_edge_sign(pen, view.right - sign_inset, point.y, 1.0, share_of(rice))
  }
}

// A small ring on a dark plate, so that it isn't taken for one on the rice beneath it. Its arrow
// points left if `side` is -1, and right if it's 1.
fn paint_edge_sign(pen: Pen, x: F64, y: F64, side: F64, share: F64) {
  color = color_of(share)
  polygon(pen, color, [
    (x + side * 18.0, y - 14.0),
    (x + side * 34.0, y),
    (x + side * 18.0, y + 14.0),
  ])
  stroke(pen, ink, 2.0)
  oval(pen, ink, x, y, 22.0, 22.0)
  trace_oval(pen, x, y, 15.0, 15.0)
  stroke(pen, "#fff6dc", 2.0)
  pen.begin_path()
  pen.arc(x, y, 15.0, -pi / 2.0, -pi / 2.0 + tau * share)
  stroke(pen, color, 7.0)
  write(pen, "!", x, y + 1.0, 18, color)
}

// A dotted line shows that the pointer is further off than the pole can reach.
pub fn paint_shortfall(pen: Pen, day: Day, aim: Vector) {
  if aim.is_within(pole_reach + 20.0, day.keeper.spot.vector()) { return }
  pen.begin_path()
  trace_to(pen, aim)
  trace_to(pen, day.flag.at)
  pen.set_line_dash([1.0, 10.0])
  stroke(pen, "rgb(255 255 255 / 0.8)", 3.0)
  pen.set_line_dash([])
}

// After sunset the lantern is lit, there's grain at the gate, and a board keeps the count.
pub fn paint_homecoming(pen: Pen, day: Day) {
  lit = min(F64(day.tick - day.sunset_at) / 60.0, 1.0)
  at_place(pen, day.hillside.gate(), () => {
    pen.global_alpha = lit
    paint_glow(pen, yard.lantern, 130.0)
    oval(pen, "#fff6cf", yard.lantern.x, yard.lantern.y, 5.5, 7.0)
    for grain in 0..24 {
      oval(
        pen,
        "#ffe07a",
        jitter(F64(grain)) * 28.0 - 22.0,
        jitter(F64(grain) + 0.5) * 26.0 - 11.0,
        1.4,
        1.0,
      )
    }

    paint_count(pen, day)
  })
}

// The board jumps as each duck goes by.
pub fn paint_count(pen: Pen, day: Day) {
  // The board says how many of the starting flock are no longer out, and nothing else.
  claim write called
  claim before write(text: words) {
    words == "{day.dawn.flock.size - day.flock.out.size} of {day.dawn.flock.size}"
  }

  jump = 1.0 + 0.25 * max(1.0 - F64(day.tick - day.last_counted_at) / 12.0, 0.0)
  pen.translate(-12, -72)
  pen.scale(jump, jump)
  pen.begin_path()
  pen.round_rect(-56, -42, 112, 34, 10)
  fill(pen, "#fdf6e3")
  polygon(pen, "#fdf6e3", [(-8.0, -9.0), (0.0, 0.0), (8.0, -9.0)])
  write(pen, "{day.flock.home.size} of {day.flock.size}", 0.0, -24.0, 21, ink)
}

fn paint_glow(pen: Pen, middle: Vector, radius: F64) {
  glow = pen.create_radial_gradient(middle.x, middle.y, 0, middle.x, middle.y, radius)
  glow.add_color_stop(0, "rgb(255 214 120 / 0.6)")
  glow.add_color_stop(1, "rgb(255 214 120 / 0)")
  trace_oval(pen, middle.x, middle.y, radius, radius)
  pen.fill_style = glow
  pen.fill()
}
