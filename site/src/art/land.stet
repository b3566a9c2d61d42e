// The scenery that never moves: the mountains, the hill, and the terraces that are cut into it.
import browser
import ../rules/hillside { Area, Hillside }
import ../rules/vector { Vector }
import ./brush { Pen, fill, stroke }
import ./camera { bend }
import ./greenery
import ./terraces
import ./yard

const valley_colors: [Literal; 3] = ["#93bd88", "#abd2bb", "#a3c78c"]

pub fn paint(pen: Pen, view: Area, hillside: Hillside) {
  paint_mountains(pen, view)
  paint_hill(pen, view, hillside)
  greenery.paint(pen, view, hillside, point => point.y > ridge(hillside, point.x) + 2.0)
  terraces.paint(pen, hillside.plots, hillside.pond())
  yard.paint(pen, hillside)
}

fn paint_mountains(pen: Pen, view: Area) {
  trace_skyline(pen, view, x => 186.0 - wave(x, 150.0, 1.4, 50.0).abs() + wave(x, 41.0, 0.0, 8.0))
  fill_down(pen, "#8fb2c6", "#cfe2dc", 120.0, 250.0)
  trace_skyline(pen, view, x => 206.0 + wave(x, 120.0, 2.0, 24.0) + wave(x, 47.0, 0.0, 7.0))
  fill_down(pen, "#6c9f9c", "#b4d2bc", 170.0, 300.0)

  // The valley has terraces of its own.
  for step in 0..24 {
    drop = F64(step) * 17.0
    trace_skyline(pen, view, x => {
      250.0 + drop + wave(x, 170.0, drop / 90.0 + 4.0, 24.0) + wave(x, 53.0, drop / 30.0, 5.0)
    })

    fill(pen, valley_colors[step % 3])
    stroke(pen, "#78a67c", 2.5)
  }
}

fn wave(x: F64, length: F64, phase: F64, height: F64) -> F64 { height * (x / length + phase).sin() }

// How far down the picture the top of the hill is.
fn ridge(hillside: Hillside, x: F64) -> F64 {
  from_middle = (x - 690.0) / 400.0
  F64(hillside.plots[0].top) - 52.0 + 46.0 * from_middle * from_middle + wave(x, 90.0, 0.0, 6.0)
}

// Old terraces, long since grassed over, run round the rest of the hill.
fn paint_hill(pen: Pen, view: Area, hillside: Hillside) {
  trace_skyline(pen, view, x => ridge(hillside, x))
  fill_down(pen, "#7dad52", "#467f44", 150.0, 850.0)
  pen.save()
  pen.clip()
  for y in hillside.plots[0].top..(view.bottom + 300.0).to_int_clamped(0, 4000) by 70 {
    trace_skyline(pen, view, x => bend(Vector { x, y: F64(y) + 14.0 }).y)
    stroke(pen, "rgb(24 66 40 / 0.16)", 18.0)
    trace_skyline(pen, view, x => bend(Vector { x, y: F64(y) + 3.0 }).y)
    stroke(pen, "rgb(196 226 120 / 0.22)", 5.0)
  }

  pen.restore()
}

// Traces all of the view that's below a line.
fn trace_skyline(pen: Pen, view: Area, height_at: fn(F64) -> F64) {
  outside = view.grown(20.0)
  pen.begin_path()
  for step in 0..=200 {
    x = outside.at(F64(step) / 200.0, 0.0).x
    pen.line_to(x, height_at(x))
  }

  pen.line_to(outside.right, outside.bottom + 1000.0)
  pen.line_to(outside.left, outside.bottom + 1000.0)
}

fn fill_down(pen: Pen, upper: Str, lower: Str, top: F64, bottom: F64) {
  gradient = pen.create_linear_gradient(0, top, 0, bottom)
  gradient.add_color_stop(0, upper)
  gradient.add_color_stop(1, lower)
  pen.fill_style = gradient
  pen.fill()
}
