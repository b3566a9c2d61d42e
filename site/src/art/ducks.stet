// The ducks. Each temper has its own plumage, so that a player can tell who'll do what.
import browser
import ../rules/duck { Duck, Temper }
import ./brush { Pen, line, oval, polygon, stroke, trace_oval }
import ./plants { paint_snail }

data Plumage { body: Literal, wing: Literal, head: Literal }

table plumage_of(temper: Temper) -> Plumage {
  :bold   => Plumage { body: "#6e4630", wing: "#ddd0b8", head: "#12513f" }
  :steady => Plumage { body: "#dba861", wing: "#a9763c", head: "#c58c48" }
  :shy    => Plumage { body: "#fffdf4", wing: "#ddd9cc", head: "#fffdf4" }
}

const orange = "#f7931e"
const outline = "rgb(40 36 28 / 0.55)"

// Paints a duck at the origin. `time` is in ticks.
pub fn paint(pen: Pen, duck: Duck, is_afloat: Bool, time: F64) {
  beat = time + F64(duck.number) * 17.0
  pace = min(duck.velocity.length(), 1.0)
  pen.save()

  // A duck that's heading up or down the hill is seen end on, and so looks shorter.
  pen.scale((0.8 + 0.25 * duck.heading.x.abs()).copysign(duck.heading.x), 1.05)
  if is_afloat {
    paint_wake(pen, pace, beat)
    pen.translate(0, 0.7 * (beat / 11.0).sin())
  } else {
    paint_legs(pen, pace * (beat / 3.0).sin())
    pen.translate(0, -4)
    pen.rotate(-0.2 + 0.12 * pace * (beat / 3.0).sin())
  }

  if duck.is_feeding { pen.rotate(0.3 + 0.1 * (beat / 2.5).sin()) }
  neck = if duck.is_feeding { (12.5, -6.0) } else { (8.0, -15.0 + 2.5 * duck.heading.y) }
  paint_bird(pen, plumage_of(duck.temper), neck)
  pen.restore()
}

// A duck by itself, standing still.
pub fn paint_portrait(pen: Pen, temper: Temper) {
  paint_legs(pen, 0.6)
  pen.translate(0, -4)
  paint_bird(pen, plumage_of(temper), (8.0, -15.0))
}

fn paint_bird(pen: Pen, plumage: Plumage, head: (F64, F64)) {
  (x, y) = head
  polygon(pen, plumage.body, [(-6.0, -8.0), (-15.5, -10.0), (-9.0, 0.0)])
  oval(pen, plumage.body, 0.0, -3.0, 11.0, 7.0)
  stroke(pen, outline, 0.8)
  oval(pen, plumage.wing, -2.0, -4.0, 6.8, 3.6, tilt: 0.2)
  oval(pen, outline, x, y, 5.1, 4.8)
  line(pen, outline, 5.8, [(7.0, -8.0), (x, y)])
  line(pen, plumage.head, 5.0, [(6.5, -6.0), (x, y)])
  oval(pen, orange, x + 5.6, y + 1.0, 3.8, 1.7, tilt: 0.15)
  oval(pen, plumage.head, x, y, 4.6, 4.3)
  oval(pen, "#17130f", x + 1.6, y - 0.9, 1.0, 1.0)
}

fn paint_wake(pen: Pen, pace: F64, beat: F64) {
  spread = (beat / 44.0).floor_mod(1.0)
  oval(pen, "rgb(24 70 76 / 0.3)", 0.0, 2.5, 13.0, 4.5)
  trace_oval(pen, -12.0 * pace * spread, 2.5, 13.0 + 8.0 * spread, 5.0 + 4.0 * spread)
  stroke(pen, "rgb(255 255 255 / {0.6 * (1.0 - spread)})", 1.3)
}

fn paint_legs(pen: Pen, stride: F64) {
  oval(pen, "rgb(30 30 20 / 0.22)", 0.0, 4.5, 10.0, 3.0)
  for x in [stride * 4.0, -stride * 4.0] {
    line(pen, orange, 1.8, [(0.0, -2.0), (x, 4.0), (x + 3.0, 4.0)])
  }
}

pub fn paint_thought_of_snails(pen: Pen) {
  oval(pen, "#fffdf4", 3.0, -24.0, 2.0, 2.0)
  oval(pen, "#fffdf4", 7.0, -36.0, 11.0, 9.0)
  paint_snail(pen, 6.5, -36.0)
}

// A duck that can't see the flag wonders where it has gone.
pub fn paint_puzzlement(pen: Pen) {
  oval(pen, "#fffdf4", 4.0, -31.0, 7.0, 7.5)
  brush.write(pen, "?", 4.0, -30.5, 12, "#54402c")
}
