// The label on each terrace's wall, by which the player can tell where the advice means.
import browser
import ../rules/day { Day }
import ../rules/growth { is_clean, weeds_left }
import ../rules/hillside { Area, Plot }
import ../rules/vector { Vector }
import ./brush { Pen, at_place, fill, write }
import ./camera { bend }

const text_size = 14

// In a small window a label grows, up to this much, so that it can still be read.
const most_growth = 1.6

pub fn paint(pen: Pen, view: Area, day: Day) {
  // Every terrace has its name. In a season it has its count of weeds too, and is green if it's
  // clean.
  claim every terrace in day.hillside.terraces() {
    any paint_label(_, labeled, words, is_green, _) returned _ {
      is_label_of(terrace, day, labeled, words, is_green)
    }
  }

  zoom = F64(pen.canvas.client_width) / view.width()
  growth = (0.85 / zoom).clamp(1.0, most_growth)
  for terrace in day.hillside.terraces() {
    if day.dawn.date is none {
      paint_label(pen, terrace, terrace.name, false, growth)
    } else {
      words = "{terrace.name}: {weeds_left(terrace, day.crop).with_noun("weed", "weeds")}"
      paint_label(pen, terrace, words, is_clean(terrace, day.crop), growth)
    }
  }
}

spec fn is_label_of(terrace: Plot, day: Day, labeled: Plot, words: Str, is_green: Bool) -> Bool {
  left = weeds_left(terrace, day.crop)
  identical(labeled, terrace)
    and if day.dawn.date is none {
      words == terrace.name and not is_green
    } else {
      words == "{terrace.name}: {left.with_noun("weed", "weeds")}" and is_green == (left <= 5)
    }
}

// The middle of a label's lower edge. It's above the water, so it hides no weed.
fn foot_of(terrace: Plot) -> Vector { terrace.water().at(0.5, 0.0) - Vector { y: 5.0 } }

fn paint_label(pen: Pen, terrace: Plot, words: Str, is_green: Bool, growth: F64) {
  claim write called
  claim before write(text: written) { written == words }

  pen.font = brush.font(text_size)
  width = pen.measure_text(words).width + 16.0
  scale = min(growth, terrace.water().width() / width)

  // The label leans with the wall.
  foot = foot_of(terrace)
  half = Vector { x: width * scale / 2.0 }
  along = bend(foot + half) - bend(foot - half)
  at_place(pen, foot, () => {
    pen.rotate(along.y.atan2(along.x))
    pen.scale(scale, scale)
    pen.begin_path()
    pen.round_rect(-width / 2.0, -19, width, 19, 6)
    fill(pen, if is_green { "#c4f08c" } else { "#fdf6e3" })
    write(pen, words, 0.0, -9.0, text_size, "#33291f")
  })
}
