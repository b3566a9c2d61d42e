// What moves on the water: the sky's reflection, glints, and the spouts that feed each terrace.
import browser
import ../rules/hillside { Hillside, Plot }
import ../rules/vector { Vector }
import ./brush { Pen, at_place, jitter, line, oval }
import ./sky
import ./terraces

pub fn paint(pen: Pen, hillside: Hillside, hour: F64, seconds: F64) {
  for plot in hillside.plots {
    paint_reflection(pen, plot, hour)
    paint_glints(pen, plot, seconds)
    spout = Vector { x: plot.water().at(0.72, 0.0).x, y: F64(plot.top) }
    at_place(pen, spout, () => paint_spout(pen, seconds))
  }
}

// When the sun is low, the water mirrors the sky.
fn paint_reflection(pen: Pen, plot: Plot, hour: F64) {
  strength = min((hour - 0.88) * 6.0, 0.85)
  if strength <= 0.0 { return }
  mirror = pen.create_linear_gradient(0, plot.top - 30, 0, plot.bottom)
  mirror.add_color_stop(0, sky.horizon_color(hour).css(alpha: strength))
  mirror.add_color_stop(0.35, sky.horizon_color(hour).css(alpha: strength))
  mirror.add_color_stop(1, "rgb(132 140 226 / {strength})")
  terraces.trace_water(pen, plot)
  pen.fill_style = mirror
  pen.fill()
}

fn paint_glints(pen: Pen, plot: Plot, seconds: F64) {
  for glint in 0..6 {
    seed = F64(plot.left + plot.top * 3 + glint)
    place = plot.water().grown(-14.0).at((F64(glint) + jitter(seed)) / 6.0, jitter(seed + 0.5))
    shine = max((seconds * 0.9 + seed).sin(), 0.0)
    at_place(pen, place, () => {
      line(pen, "rgb(255 255 255 / {shine * 0.4})", 1.6, [
        (-11.0 * shine, 0.0),
        (11.0 * shine, 0.0),
      ])
    })
  }
}

fn paint_spout(pen: Pen, seconds: F64) {
  line(pen, "#bfe6ee", 6.0, [(0.0, 10.0), (0.0, 29.0)])
  for drop in 0..2 {
    x = F64(drop) * 3.0 - 1.5
    y = 10.0 + (seconds * 30.0 + F64(drop) * 8.0).floor_mod(15.0)
    line(pen, "#ffffff", 1.5, [(x, y), (x, y + 4.0)])
  }

  oval(pen, "rgb(255 255 255 / 0.7)", 0.0, 31.0, 8.0 + (seconds * 9.0).sin(), 3.0)
}
