// The keeper, the bamboo pole and the flag.
import browser
import ../rules/flag { Flag }
import ../rules/keeper { Keeper }
import ../rules/steering { flap_range }
import ./brush { Pen, at_place, fill, line, oval, polygon, stroke, trace_oval }
import ./camera { bend }

// The tip of the pole is this far above the water.
const flag_height = 56.0

// The legs follow the distance walked, and so stop when the keeper does.
pub fn paint_keeper(pen: Pen, keeper: Keeper, flag: Flag) {
  stride = 5.0 * (F64(keeper.spot.x + keeper.spot.y) / 9.0).sin()
  at_place(pen, keeper.spot.vector(), () => {
    if flag.at.x < F64(keeper.spot.x) { pen.scale(-1, 1) }
    oval(pen, "rgb(30 30 20 / 0.3)", 0.0, 1.0, 11.0, 3.6)
    for x in [stride, -stride] {
      line(pen, "#c68b5e", 3.4, [(x * 0.6, -7.0), (x, 0.0), (x + 2.0, 0.0)])
      line(pen, "#33302e", 5.4, [(0.0, -16.0), (x * 0.6, -8.0)])
    }

    line(pen, "#34509a", 12.5, [(0.0, -20.0), (0.5, -29.0)])
    line(pen, "#d8482c", 3.0, [(-5.5, -17.0), (5.5, -17.0)])
    line(pen, "#4666b8", 4.4, [(1.0, -30.0), (4.0, -23.0), (9.0, -24.0)])
    oval(pen, "#d9a070", 1.5, -38.0, 5.6, 5.8)
    oval(pen, "#17130f", 4.4, -37.5, 0.9, 0.9)
    polygon(pen, "#f2d98c", [
      (-17.0, -39.0), (0.5, -54.0), (18.0, -41.0), (0.5, -39.5), (-17.0, -39.0),
    ])
    stroke(pen, "#a5823c", 1.2)
  })
}

// A ring on the water shows the place that the ducks are drawn to, or driven from.
pub fn paint_flag_ring(pen: Pen, flag: Flag, time: F64) {
  at_place(pen, flag.at, () => {
    trace_oval(pen, 0.0, 0.0, 13.0, 7.5)
    fill(pen, "rgb(20 50 50 / 0.2)")
    stroke(pen, "rgb(255 255 255 / 0.85)", 2.0)
    if not flag.is_flapping { return }
    for ring in 0..3 {
      spread = (time / 24.0 + F64(ring) / 3.0).floor_mod(1.0)
      trace_oval(pen, 0.0, 0.0, flap_range * spread, flap_range * spread * 0.85)
      stroke(pen, "rgb(255 255 255 / {0.9 * (1.0 - spread)})", 3.0)
    }
  })
}

pub fn paint_pole(pen: Pen, keeper: Keeper, flag: Flag, time: F64) {
  (feet, below_tip) = (bend(keeper.spot.vector()), bend(flag.at))
  side = if flag.at.x < F64(keeper.spot.x) { -1.0 } else { 1.0 }
  shake = if flag.is_flapping { 12.0 + 9.0 * (time * 0.8).sin() } else { 1.5 * (time / 20.0).sin() }
  (x, y) = (below_tip.x, below_tip.y - flag_height + shake)
  pen.begin_path()
  pen.move_to(feet.x + 6.0 * side, feet.y - 21.0)
  pen.quadratic_curve_to((feet.x + x) / 2.0, (feet.y + y) / 2.0 - 38.0, x, y)
  stroke(pen, "#6f5524", 4.0)
  stroke(pen, "#efd88e", 2.2)

  pen.save()
  pen.translate(x, y)
  paint_cloth(pen, flag, time)
  pen.restore()
}

// The cloth streams out behind the pole's tip.
fn paint_cloth(pen: Pen, flag: Flag, time: F64) {
  flutter = if flag.is_flapping { time * 0.9 } else { time / 7.0 }
  pen.rotate((flag.drift.x * 0.45).clamp(-1.3, 1.3) - 0.25)
  for (color, length) in [("#fffdf4", 8), ("#d8382c", 4)] {
    pen.begin_path()
    for step in 0..=length { trace_hem(pen, step, -1.0, flutter) }
    for step in reverse 0..=length { trace_hem(pen, step, 1.0, flutter) }
    pen.close_path()
    fill(pen, color)
    stroke(pen, "rgb(90 30 20 / 0.55)", 1.0)
  }
}

fn trace_hem(pen: Pen, step: Int, side: F64, flutter: F64) {
  along = F64(step) / 8.0
  pen.line_to(
    side * (11.0 - 7.0 * along) + 5.0 * along * (along * 6.0 - flutter).sin(),
    along * 38.0,
  )
}
