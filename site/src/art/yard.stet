// The ducks' yard, with its thatched house and the gate onto the pond.
import browser
import ../rules/hillside { Area, Hillside }
import ../rules/vector { Vector }
import ./brush { Pen, at_place, fill, line, oval, polygon, stroke, trace_area }

fn floor_of(hillside: Hillside) -> Area {
  gate = hillside.gate()
  Area { left: gate.x - 196.0, top: gate.y - 44.0, right: gate.x - 18.0, bottom: gate.y + 54.0 }
}

// All that the yard and the house take up.
pub fn ground(hillside: Hillside) -> Area {
  yard = floor_of(hillside)
  Area { ..yard, top: yard.top - 30.0 }
}

pub fn paint(pen: Pen, hillside: Hillside) {
  yard = floor_of(hillside)
  trace_area(pen, yard, 14.0)
  fill(pen, "#b99a62")
  stroke(pen, "#94794a", 3.0)
  at_place(pen, yard.at(0.3, 0.0), () => paint_house(pen))
  paint_fence(pen, yard.at(0.6, 0.0), yard.at(0.96, 0.0), 6)
  paint_fence(pen, yard.at(0.0, 0.0), yard.at(0.0, 1.0), 8)
  paint_fence(pen, yard.at(0.0, 1.0), yard.at(0.96, 1.0), 15)
  at_place(pen, hillside.gate(), () => paint_gate(pen))
}

fn paint_house(pen: Pen) {
  polygon(pen, "#8a5f3a", [(-42.0, 4.0), (-42.0, -32.0), (42.0, -32.0), (42.0, 4.0)])
  for plank in -4..=4 {
    x = F64(plank) * 9.0
    line(pen, "#734c2e", 1.2, [(x, 3.0), (x, -30.0)])
  }

  polygon(pen, "#35251c", [(-11.0, 4.0), (-11.0, -15.0), (0.0, -21.0), (11.0, -15.0), (11.0, 4.0)])
  polygon(pen, "#d9b562", [(-56.0, -25.0), (-32.0, -64.0), (32.0, -64.0), (56.0, -25.0)])
  for straw in -8..=8 {
    x = F64(straw)
    line(pen, "#bd9747", 1.3, [(x * 3.8, -62.0), (x * 6.6, -23.5)])
  }

  line(pen, "#94702f", 5.0, [(-35.0, -64.0), (35.0, -64.0)])
}

fn paint_fence(pen: Pen, from: Vector, to: Vector, gaps: Int) {
  pen.begin_path()
  for post in 0..=gaps {
    brush.trace_to(pen, from + (to - from) * (F64(post) / F64(gaps)) - Vector { y: 8.0 })
  }

  stroke(pen, "#8f7440", 2.2)
  for post in 0..=gaps {
    at_place(pen, from + (to - from) * (F64(post) / F64(gaps)), () => {
      line(pen, "#ead79a", 3.0, [(0.0, 1.0), (0.0, -14.0)])
    })
  }
}

// A ramp runs down to the water between two red posts, and a lantern hangs from the upper one.
fn paint_gate(pen: Pen) {
  polygon(pen, "#a9834f", [(-26.0, -15.0), (8.0, -13.0), (8.0, 17.0), (-26.0, 19.0)])
  for plank in 0..5 {
    x = -22.0 + F64(plank) * 6.5
    line(pen, "#86643a", 1.2, [(x, -13.0), (x, 17.0)])
  }

  line(pen, "#b8402a", 5.0, [(-12.0, 26.0), (-12.0, 16.0)])
  line(pen, "#b8402a", 5.0, [(-12.0, -16.0), (-12.0, -62.0)])
  line(pen, "#b8402a", 3.0, [(-17.0, -58.0), (lantern.x + 2.0, -58.0)])
  line(pen, "#35251c", 1.2, [(lantern.x, -58.0), (lantern.x, lantern.y)])
  oval(pen, "#ffe2a0", lantern.x, lantern.y, 5.5, 7.0)
}

// Where the lantern is, from the gate.
pub const lantern = Vector { x: 4.0, y: -46.0 }
