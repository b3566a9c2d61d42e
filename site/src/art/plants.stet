// The rice, the weeds and the snails.
import browser
import math { tau }
import ../rules/crop { Crop, Rice, SnailBed, Stage, Weed, weed_toughness }
import ../rules/vector { Vector }
import ./brush { Pen, at_place, direction, fill, jitter, line, oval, stroke, trace_oval }
import ./camera { bend }

// Where a patch's plants stand, from its middle, in the order that they fall.
const plant_offsets = [(12.0, 12.0), (-12.0, -12.0), (-12.0, 12.0), (12.0, -12.0)]

const splash_ticks = 28

// How rice looks. Its height and its blades' breadth are multiples of a seedling's.
data Look { height: F64, breadth: F64, dark: Literal, light: Literal, ears: Literal? = none }

table look_of(stage: Stage) -> Look {
  0    => Look { height: 1.0, breadth: 1.0, dark: "#2f7d32", light: "#b2e650" }
  1    => Look { height: 1.25, breadth: 1.25, dark: "#2b7a30", light: "#8fdc48" }
  2    => Look { height: 1.45, breadth: 1.6, dark: "#22702e", light: "#62c440" }
  3    => Look { height: 1.65, breadth: 2.0, dark: "#175c2a", light: "#3ea63c" }
  4    => Look { height: 1.65, breadth: 2.0, dark: "#38722a", light: "#7fb238", ears: "#e2f2a6" }
  else => Look { height: 1.65, breadth: 2.0, dark: "#87801f", light: "#c4b236", ears: "#ffd23c" }
}

pub fn paint(pen: Pen, crop: Crop, tick: Int) {
  for rice in crop.rice { paint_patch(pen, rice, F64(tick)) }
  for bed in crop.beds {
    at_place(pen, bed.spot.vector(), () => paint_bed(pen, bed, F64(tick)))
  }

  // The weeds come last, since the player has to find every one.
  for weed in crop.weeds { paint_weed(pen, weed, tick) }
}

// Paints the crop at rest, with no splash from a weed that has only just been eaten.
pub fn paint_still(pen: Pen, crop: Crop) {
  paint(pen, Crop { ..crop, weeds: crop.weeds.filter(weed => weed.is_growing()) }, 0)
}

pub fn plant_places(rice: Rice) -> List<Vector> {
  plant_offsets.map(((x, y)) => rice.at + Vector { x, y })
}

// The wind runs through the rice in waves, and a patch that's in danger trembles.
fn paint_patch(pen: Pen, rice: Rice, time: F64) {
  flattened = plant_offsets.size - rice.patch.standing
  places = plant_places(rice)
  for place in places[..flattened] { at_place(pen, place, () => paint_flat_plant(pen, place)) }

  tremble = if rice.patch.is_warning() { 2.0 * (time * 0.7).sin() } else { 0.0 }
  lean = 1.0 + 2.0 * (time / 34.0 - rice.at.x / 90.0).sin() + tremble
  roots = places[flattened..].map(bend)
  look = look_of(rice.stage)
  paint_blades(pen, look.dark, look, roots, [(lean - 10.0, 12.0), (lean + 9.5, 13.0), (lean, 22.0)])
  paint_blades(pen, look.light, look, roots, [(lean - 5.0, 19.0), (lean + 4.5, 18.0)])
  if look.ears is some(color) {
    paint_ears(pen, color, roots.map(root => root + Vector { x: lean, y: -16.0 * look.height }))
  }
}

// Two ears hang from the top of each plant.
fn paint_ears(pen: Pen, color: Str, tops: [Vector]) {
  pen.begin_path()
  for top in tops {
    for side in [-1.0, 1.0] {
      pen.move_to(top.x + side * 3.0, top.y)
      pen.quadratic_curve_to(top.x + side * 6.0, top.y - 6.0, top.x + side * 9.0, top.y + 4.0)
    }
  }

  stroke(pen, color, 3.4)
}

// Each blade is given by how far a seedling's tip is across and up from the root.
fn paint_blades(pen: Pen, color: Str, look: Look, roots: [Vector], blades: [(F64, F64)]) {
  bulge = 1.2 * look.breadth
  pen.begin_path()
  for root in roots {
    for (across, rise) in blades {
      up = rise * look.height
      pen.move_to(root.x - 1.6, root.y + 3.0)
      pen.line_to(root.x + across * 0.3 - bulge, root.y + 3.0 - up * 0.6)
      pen.line_to(root.x + across, root.y + 3.0 - up)
      pen.line_to(root.x + across * 0.3 + bulge, root.y + 3.0 - up * 0.5)
      pen.line_to(root.x + 1.6, root.y + 3.0)
    }
  }

  fill(pen, color)
}

fn paint_flat_plant(pen: Pen, place: Vector) {
  oval(pen, "#7d6542", 0.0, 1.0, 13.0, 8.0)
  side = if jitter(place.x + place.y) < 0.5 { -1.0 } else { 1.0 }
  for spread in [-4.0, 0.5, 4.5] {
    line(pen, "#d8bd6a", 1.6, [
      (-6.0 * side, 2.0),
      (2.0 * side, spread * 0.7),
      (11.0 * side, spread),
    ])
  }
}

// A weed is a water hyacinth. It shrinks as it's nibbled, and goes with a splash.
pub fn paint_weed(pen: Pen, weed: Weed, tick: Int) {
  if weed.eaten_at is some(eaten_at) {
    age = F64(tick - eaten_at) / F64(splash_ticks)
    if age < 1.0 { at_place(pen, weed.at, () => paint_splash(pen, age)) }
    return
  }

  at_place(pen, weed.at, () => {
    size = 0.5 + 0.5 * F64(weed.toughness) / F64(weed_toughness)
    tilt = jitter(weed.at.x) - 0.5
    pen.scale(size, size)
    oval(pen, "#23584a", -3.5, 1.5, 6.0, 4.0, tilt: tilt)
    oval(pen, "#2f6d55", 4.0, 2.0, 5.5, 3.6, tilt: -tilt)
    oval(pen, "#8e4fc4", 0.0, -2.0, 4.4, 4.4)
    oval(pen, "#e3c4fa", 0.0, -3.4, 1.8, 1.8)
  })
}

fn paint_splash(pen: Pen, age: F64) {
  pen.global_alpha = 1.0 - age
  trace_oval(pen, 0.0, 0.0, 6.0 + 14.0 * age, 4.0 + 8.0 * age)
  stroke(pen, "#ffffff", 1.6)
  for petal in 0..5 {
    out = direction(F64(petal) * tau / 5.0) * (18.0 * age)
    oval(pen, "#c796ee", out.x, out.y * 0.6 - 50.0 * age * (1.0 - age), 2.2, 2.2)
  }
}

fn paint_bed(pen: Pen, bed: SnailBed, time: F64) {
  oval(pen, "rgb(92 70 44 / 0.4)", 0.0, 1.0, 21.0, 12.0)
  for snail in 0..bed.snails {
    out = direction(F64(snail) * tau / 4.0 + time / 400.0) * 12.0
    paint_snail(pen, out.x, out.y * 0.5)
  }
}

pub fn paint_snail(pen: Pen, x: F64, y: F64) {
  line(pen, "#f1dcb4", 2.6, [(x - 5.0, y + 3.0), (x + 5.0, y + 3.0), (x + 6.5, y - 1.0)])
  oval(pen, "#e07a3a", x, y - 1.0, 4.4, 4.4)
  pen.begin_path()
  pen.arc(x, y - 1.0, 2.0, 0.5, 5.2)
  stroke(pen, "#7e3617", 1.2)
}
