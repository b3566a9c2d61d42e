// Small drawing tools that the rest of the art shares.
import browser
import math { tau }
import ../rules/hillside { Area }
import ../rules/vector { Vector }
import ./camera { bend }

pub type Pen = CanvasRenderingContext2D

// Makes the pen draw this part of the picture across its whole canvas.
pub fn frame(pen: Pen, view: Area) {
  zoom = F64(pen.canvas.width) / view.width()
  pen.set_transform(zoom, 0, 0, zoom, -view.left * zoom, -view.top * zoom)
  pen.line_cap = :round
  pen.line_join = :round
}

// Runs `paint` with the origin at a place on the hillside.
pub fn at_place(pen: Pen, place: Vector, paint: fn()) {
  point = bend(place)
  pen.save()
  pen.translate(point.x, point.y)
  paint()
  pen.restore()
}

pub fn fill(pen: Pen, color: Str) {
  pen.fill_style = color
  pen.fill()
}

pub fn stroke(pen: Pen, color: Str, width: F64) {
  pen.stroke_style = color
  pen.line_width = width
  pen.stroke()
}

pub fn fill_area(pen: Pen, area: Area) {
  pen.fill_rect(area.left, area.top, area.width(), area.height())
}

pub fn trace_oval(pen: Pen, x: F64, y: F64, across: F64, down: F64, tilt: F64 = 0.0) {
  pen.begin_path()
  pen.ellipse(x, y, across, down, tilt, 0, tau)
}

pub fn oval(pen: Pen, color: Str, x: F64, y: F64, across: F64, down: F64, tilt: F64 = 0.0) {
  trace_oval(pen, x, y, across, down, tilt: tilt)
  fill(pen, color)
}

fn trace(pen: Pen, points: [(F64, F64)]) {
  pen.begin_path()
  for (x, y) in points { pen.line_to(x, y) }
}

pub fn polygon(pen: Pen, color: Str, points: [(F64, F64)]) {
  trace(pen, points)
  fill(pen, color)
}

pub fn line(pen: Pen, color: Str, width: F64, points: [(F64, F64)]) {
  trace(pen, points)
  stroke(pen, color, width)
}

// Traces the outline of an area of the hillside as it's bent, with its corners rounded.
pub fn trace_area(pen: Pen, area: Area, rounding: F64) {
  core = area.grown(-rounding)
  corners = [core.at(1.0, 1.0), core.at(0.0, 1.0), core.at(0.0, 0.0), core.at(1.0, 0.0)]
  pen.begin_path()
  for side, corner in corners {
    for step in 0..=5 {
      outward = direction((F64(side) + F64(step) / 5.0) * tau / 4.0) * rounding
      trace_to(pen, corner + outward)
    }

    outward = direction(F64(side + 1) * tau / 4.0) * rounding
    edge = corners[(side + 1) % 4] - corner
    for step in 1..24 { trace_to(pen, corner + outward + edge * (F64(step) / 24.0)) }
  }

  pen.close_path()
}

pub fn trace_to(pen: Pen, place: Vector) {
  point = bend(place)
  pen.line_to(point.x, point.y)
}

pub fn direction(angle: F64) -> Vector { Vector { x: angle.cos(), y: angle.sin() } }

// A number from 0 to 1 that looks random, but is always the same for one seed.
pub fn jitter(seed: F64) -> F64 { ((seed * 12.9898).sin() * 43758.5453).floor_mod(1.0) }

pub fn font(size: Int) -> Text { "bold {size}px Georgia, serif" }

// Writes bold text that's centered on a point.
pub fn write(pen: Pen, text: Str, x: F64, y: F64, size: Int, color: Str) {
  pen.font = font(size)
  pen.text_align = :center
  pen.text_baseline = :middle
  pen.fill_style = color
  pen.fill_text(text, x, y)
}
