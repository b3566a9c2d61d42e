// The terraces themselves: their stone walls, their water and the banks between them.
import browser
import ../rules/hillside { Area, Plot, wall_height }
import ../rules/vector { Vector }
import ./brush { Pen, at_place, fill, jitter, line, oval, stroke, trace_area }

const stone_colors: [Literal; 4] = ["#a08f74", "#8b7c66", "#b09e80", "#7d7160"]

pub fn paint(pen: Pen, plots: [Plot], pond: Plot?) {
  for plot in plots { paint_footing(pen, plot) }
  for plot in plots { paint_basin(pen, plot, plot == pond) }
  for plot in plots {
    trace_area(pen, plot.bounds(), 2.0)
    stroke(pen, "#86b04a", 16.0)
  }

  for plot in plots {
    paint_grass(pen, plot)
    trace_area(pen, plot.bounds(), 2.0)
    stroke(pen, "#dcc58d", 6.0)
  }
}

pub fn trace_water(pen: Pen, plot: Plot) { trace_area(pen, plot.water().grown(5.0), 20.0) }

// The wall that holds a plot up, and the shadow that it casts on the slope.
fn paint_footing(pen: Pen, plot: Plot) {
  bounds = plot.bounds().grown(8.0)
  footing = Area { ..bounds, bottom: bounds.bottom + wall_height }
  trace_area(pen, Area { ..footing.grown(7.0), top: bounds.top }, 20.0)
  fill(pen, "rgb(28 62 34 / 0.3)")
  trace_area(pen, footing, 10.0)
  fill(pen, "#5c4c3a")
  paint_stones(pen, plot, bounds.bottom)
}

fn paint_basin(pen: Pen, plot: Plot, is_pond: Bool) {
  bounds = plot.bounds()
  trace_area(pen, bounds, 2.0)
  fill(pen, "#5c4c3a")
  trace_area(pen, Area { ..bounds, top: bounds.top + wall_height + 8.0 }, 2.0)
  fill(pen, "#5f8a3c")
  paint_stones(pen, plot, bounds.top + 8.0)

  water = pen.create_linear_gradient(0, bounds.top, 0, bounds.bottom)
  water.add_color_stop(0, if is_pond { "#34788a" } else { "#44878a" })
  water.add_color_stop(1, if is_pond { "#62b2c4" } else { "#7cb9b4" })
  trace_water(pen, plot)
  pen.fill_style = water
  pen.fill()
  stroke(pen, "rgb(52 66 40 / 0.55)", 2.5)
}

fn paint_stones(pen: Pen, plot: Plot, top: F64) {
  for course in 0..2 {
    for left in plot.left + course * 7..plot.right by 14 {
      chance = jitter(F64(left) + top * 0.37 + F64(course))
      color = stone_colors[(chance * 4.0).to_int_clamped(0, 3)]
      at_place(pen, Vector { x: F64(left) + 3.0, y: top + 5.0 + F64(course) * 9.0 }, () => {
        oval(pen, color, 0.0, 0.0, 5.6 + chance * 1.4, 4.0, tilt: chance * 0.5 - 0.25)
      })
    }
  }
}

fn paint_grass(pen: Pen, plot: Plot) {
  for left in plot.left..plot.right by 9 {
    for edge in [plot.top, plot.bottom] {
      chance = jitter(F64(left * 3 + edge))
      at_place(pen, Vector { x: F64(left) + chance * 8.0, y: F64(edge) + 7.0 }, () => {
        line(pen, "#86b04a", 2.4, [(0.0, 0.0), (chance * 4.0 - 2.0, 1.0 + chance * chance * 7.0)])
      })
    }
  }
}
