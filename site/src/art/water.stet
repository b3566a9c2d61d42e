// What moves on the water: the sky's reflection, glints, and the spouts that feed each terrace.
import browser
import ../rules/hillside { Hillside, Plot }
import ../rules/vector { Vector }
import ./brush { Pen, at_place, fill, jitter, line, oval }
import ./sky
import ./terraces

pub fn paint(pen: Pen, hillside: Hillside, hour: F64, seconds: F64) {
  // The water mirrors more of the sky as the sun gets low.
  reflection = sky.horizon_color(hour).css(alpha: ((hour - 0.86) * 4.0).clamp(0.0, 0.62))
  for plot in hillside.plots {
    terraces.trace_water(pen, plot)
    fill(pen, reflection)
    paint_glints(pen, plot, seconds)
    spout = Vector { x: plot.water().at(0.72, 0.0).x, y: F64(plot.top) }
    at_place(pen, spout, () => paint_spout(pen, seconds))
  }
}

fn paint_glints(pen: Pen, plot: Plot, seconds: F64) {
  for glint in 0..6 {
    seed = F64(plot.left + plot.top * 3 + glint)
    place = plot.water().grown(-14.0).at((F64(glint) + jitter(seed)) / 6.0, jitter(seed + 0.5))
    shine = max((seconds * 0.9 + seed).sin(), 0.0)
    at_place(pen, place, () => {
      line(pen, "rgb(255 255 255 / {shine * 0.4})", 1.6, [
        (-11.0 * shine, 0.0),
        (11.0 * shine, 0.0),
      ])
    })
  }
}

fn paint_spout(pen: Pen, seconds: F64) {
  line(pen, "#bfe6ee", 6.0, [(0.0, 10.0), (0.0, 29.0)])
  for drop in 0..2 {
    x = F64(drop) * 3.0 - 1.5
    y = 10.0 + (seconds * 30.0 + F64(drop) * 8.0).floor_mod(15.0)
    line(pen, "#ffffff", 1.5, [(x, y), (x, y + 4.0)])
  }

  oval(pen, "rgb(255 255 255 / 0.7)", 0.0, 31.0, 8.0 + (seconds * 9.0).sin(), 3.0)
}
