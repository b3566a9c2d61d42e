// Still pictures, for the reports and the menu.
import browser
import ../rules/crop { Crop, Weed }
import ../rules/duck { Temper }
import ../rules/hillside { Area, Plot, wall_height }
import ../rules/tally { crop_in }
import ../rules/vector { Vector }
import ./brush { Pen, fill_area, frame, oval }
import ./camera { bend }
import ./ducks
import ./plants
import ./terraces

const terrace_width = 840
const terrace_height = 360
const portrait_side = 108

pub type Subject = terrace(Plot, Crop) | duck(Temper) | weed | snail

// The width and the height of its canvas, in pixels.
pub fn Subject.size(self) -> (Int, Int) {
  if self is :terrace(_, _) {
    (terrace_width, terrace_height)
  } else {
    (portrait_side, portrait_side)
  }
}

pub fn paint(canvas: HTMLCanvasElement, subject: Subject) {
  pen = canvas.get_context("2d") else return
  match subject {
    :terrace(terrace, crop) => paint_terrace(pen, terrace, crop)
    :duck(temper) => paint_duck(pen, temper)
    :weed => paint_weed(pen)
    :snail => paint_snail(pen)
  }
}

// The part of the picture that just holds a terrace, in the shape of a snapshot.
pub fn view_of(terrace: Plot) -> Area {
  bounds = terrace.bounds().grown(18.0)
  edge = Area { ..bounds, bottom: bounds.bottom + wall_height }
  points = List.filled_by(22, step => bend(edge.at(F64(step / 2) / 10.0, F64(step % 2))))
  (left, right) = span(points.map(point => point.x))
  (top, bottom) = span(points.map(point => point.y))
  shape = F64(terrace_width) / F64(terrace_height)
  half = max(right - left, (bottom - top) * shape) / 2.0
  (x, y) = ((left + right) / 2.0, (top + bottom) / 2.0)
  Area { left: x - half, top: y - half / shape, right: x + half, bottom: y + half / shape }
}

fn span(values: [F64]) -> (F64, F64) { (values.min() else 0.0, values.max() else 0.0) }

// Both pictures of a terrace are taken in daylight, so that only the crop differs.
fn paint_terrace(pen: Pen, terrace: Plot, crop: Crop) {
  view = view_of(terrace)
  frame(pen, view)
  pen.fill_style = "#5f9549"
  fill_area(pen, view)
  terraces.paint(pen, [terrace], none)
  plants.paint_still(pen, crop_in(terrace, crop))
}

fn paint_duck(pen: Pen, temper: Temper) {
  frame(pen, Area { left: -17.0, top: -27.0, right: 19.0, bottom: 9.0 })
  ducks.paint_portrait(pen, temper)
}

fn paint_weed(pen: Pen) {
  weed = Weed { at: Vector {} }
  paint_puddle(pen, bend(weed.at), 13.0)
  plants.paint_weed(pen, weed, 0)
}

fn paint_snail(pen: Pen) {
  paint_puddle(pen, Vector {}, 10.0)
  plants.paint_snail(pen, 0.0, 0.0)
}

// Fills the canvas with a round of water, to show a small thing as it looks in the field.
fn paint_puddle(pen: Pen, middle: Vector, radius: F64) {
  (x, y) = (middle.x, middle.y)
  frame(pen, Area { left: x, top: y, right: x, bottom: y }.grown(radius))
  oval(pen, "#68a6a4", x, y, radius, radius)
}
