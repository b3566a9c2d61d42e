// The trees, bushes and flowers that grow wherever the hill isn't farmed.
import browser
import math { pi }
import ../rules/hillside { Area, Hillside }
import ../rules/vector { Vector }
import ./brush { Pen, direction, fill, jitter, line, oval, stroke }
import ./camera { unbend }
import ./yard

const spacing = 44
const flower_colors: [Literal; 3] = ["#fff3d6", "#ffd257", "#f59ab0"]

// `is_on_hill` says whether a point in the picture is on the hill, and not in the sky.
pub fn paint(pen: Pen, view: Area, hillside: Hillside, is_on_hill: fn(Vector) -> Bool) {
  outside = view.grown(90.0)
  for row in 0..cell_of(outside.bottom) {
    for column in cell_of(outside.left)..cell_of(outside.right) {
      seed = F64(row * 131 + column * 7)
      point =
        Vector { x: F64(column) + jitter(seed), y: F64(row) + jitter(seed + 0.3) } * F64(spacing)
      if is_on_hill(point) { paint_plant(pen, hillside, point, seed) }
    }
  }
}

fn cell_of(position: F64) -> Int { position.to_int_clamped(-2000, 3000) / spacing }

// Nothing is planted where it would hide the water, a bank or the yard.
fn paint_plant(pen: Pen, hillside: Hillside, point: Vector, seed: F64) {
  (place, chance) = (unbend(point), jitter(seed + 0.7))
  pen.save()
  pen.translate(point.x, point.y)
  size = 0.75 + 0.45 * jitter(seed + 0.9)
  pen.scale(if jitter(seed + 0.1) < 0.5 { -size } else { size }, size)
  if chance < 0.07 and has_room(hillside, place, 55.0, 125.0) {
    paint_palm(pen)
  } else if chance < 0.15 and has_room(hillside, place, 45.0, 70.0) {
    paint_banana(pen)
  } else if chance < 0.36 and has_room(hillside, place, 36.0, 34.0) {
    paint_bush(pen, seed)
  } else if chance < 0.8 and has_room(hillside, place, 16.0, 10.0) {
    paint_tuft(pen, seed)
  }

  pen.restore()
}

fn has_room(hillside: Hillside, place: Vector, radius: F64, height: F64) -> Bool {
  taken = hillside.plots.map(plot => plot.bounds()) + [yard.ground(hillside)]
  not taken.any(area => {
    wide = area.grown(radius)
    Area { ..wide, top: area.top - 16.0, bottom: area.bottom + 30.0 + height }.covers(place)
  })
}

fn paint_palm(pen: Pen) {
  oval(pen, "rgb(20 56 36 / 0.25)", 4.0, 1.0, 24.0, 6.0)
  pen.begin_path()
  pen.move_to(0, 0)
  pen.quadratic_curve_to(-3, -50, 12, -88)
  stroke(pen, "#8a6c48", 5.5)
  pen.translate(12, -88)
  for frond in 0..9 {
    color = if frond % 2 == 0 { "#2c6a3e" } else { "#4d9145" }
    paint_leaf(pen, color, direction(pi * (0.87 + F64(frond) * 0.157)) * 42.0, 6.0, 14.0)
  }

  oval(pen, "#6d4f2c", -2.0, 4.0, 3.4, 3.4)
  oval(pen, "#86643a", 3.5, 4.5, 3.4, 3.4)
}

fn paint_banana(pen: Pen) {
  oval(pen, "rgb(20 56 36 / 0.25)", 2.0, 1.0, 22.0, 5.5)
  line(pen, "#a3a858", 6.0, [(0.0, 0.0), (1.0, -20.0)])
  pen.translate(1, -20)
  for (turn, color) in [
    (1.08, "#3f8a44"), (1.93, "#3f8a44"), (1.28, "#7cbb52"), (1.72, "#62a94b"), (1.48, "#9bcd5c"),
  ] {
    paint_leaf(pen, color, direction(pi * turn) * 40.0, 13.0, 6.0)
  }
}

// A leaf from the origin toward `tip`, which hangs down by `droop`.
fn paint_leaf(pen: Pen, color: Str, tip: Vector, breadth: F64, droop: F64) {
  side = Vector { x: -tip.y, y: tip.x }.with_length(breadth)
  middle = tip * 0.6 - Vector { y: droop * 0.6 }
  pen.begin_path()
  pen.move_to(0, 0)
  pen.quadratic_curve_to(middle.x + side.x, middle.y + side.y, tip.x, tip.y + droop)
  pen.quadratic_curve_to(middle.x - side.x, middle.y - side.y, 0, 0)
  fill(pen, color)
}

fn paint_bush(pen: Pen, seed: F64) {
  oval(pen, "rgb(20 56 36 / 0.25)", 2.0, 1.0, 26.0, 6.0)
  oval(pen, "#2f6b40", -13.0, -7.0, 12.0, 9.0)
  oval(pen, "#2f6b40", 13.0, -7.0, 11.0, 9.0)
  oval(pen, "#3b7c45", 0.0, -12.0, 15.0, 13.0)
  oval(pen, "#529449", -3.0, -16.0, 9.0, 7.0)
  if jitter(seed + 0.5) > 0.35 { return }
  for (x, y) in [(-14.0, -9.0), (-4.0, -19.0), (6.0, -10.0), (15.0, -8.0)] {
    oval(pen, "#f59ab0", x, y, 2.0, 2.0)
  }
}

fn paint_tuft(pen: Pen, seed: F64) {
  line(pen, "#8fc05a", 1.6, [(-5.0, -6.0), (-1.5, 0.0), (0.0, -9.0), (1.5, 0.0), (6.0, -6.0)])
  kind = (jitter(seed + 0.5) * 7.0).to_int_clamped(0, 6)
  if flower_colors.get(kind) is some(color) {
    oval(pen, color, 0.0, -10.0, 2.3, 2.3)
    oval(pen, color, 6.5, -7.0, 1.8, 1.8)
  }
}
