// The label on each terrace's wall, by which the player can tell where the advice means.
import browser
import ../rules/day { Day }
import ../rules/hillside { Area, Plot }
import ../rules/vector { Vector }
import ./brush { Pen, at_place, fill, write }
import ./camera { bend }

const text_size = 14

// In a small window a label grows, up to this much, so that it can still be read.
const most_growth = 1.6

pub fn paint(pen: Pen, view: Area, day: Day) {
  zoom = F64(pen.canvas.client_width) / view.width()
  growth = (0.85 / zoom).clamp(1.0, most_growth)
  for terrace in day.hillside.terraces() { paint_label(pen, terrace, terrace.name, growth) }
}

// The middle of a label's lower edge. It's above the water, so it hides no weed.
fn foot_of(terrace: Plot) -> Vector { terrace.water().at(0.5, 0.0) - Vector { y: 5.0 } }

fn paint_label(pen: Pen, terrace: Plot, words: Str, growth: F64) {
  pen.font = brush.font(text_size)
  width = pen.measure_text(words).width + 16.0
  scale = min(growth, terrace.water().width() / width)

  // The label leans with the wall.
  foot = foot_of(terrace)
  half = Vector { x: width * scale / 2.0 }
  along = bend(foot + half) - bend(foot - half)
  at_place(pen, foot, () => {
    pen.rotate(along.y.atan2(along.x))
    pen.scale(scale, scale)
    pen.begin_path()
    pen.round_rect(-width / 2.0, -19, width, 19, 6)
    fill(pen, "#fdf6e3")
    write(pen, words, 0.0, -9.0, text_size, "#33291f")
  })
}
