// Reads the board over the gate from its pixels, as a player would.
import test_tabs { BrowserTab }
import ../art/camera { bend }
import ../rules/hills { Hill }
import ../rules/vector { Vector }
import ./playing { canvas }

// Fonts differ, so these shapes are rough, and a mark is read as the one that it's most like.
const letters = "0123456789f"
const shape_width = 7

const shapes: List<Text> = [
  ".+###+. .++##.. .+###+. .####+. ...+##. .#####+ ..####. ####### .+###+. .+###.. ..+####",
  ".##++#+ ++###.. ++++##+ ++++##+ ...###. .#++++. .##++++ #++++## +#+.+#+ +##+##+ .+##+.+",
  "+#+..## ..+##.. +...+## ....+#+ ..++##. +#+.... ##+.... +...+#+ +#+.+#+ ##+..## ++##+++",
  "##+..## ..+##.. ....+#+ ..++##. .+#+##. +#++#+. ##++++. ....+#. .##+##+ ##+..## +####++",
  "##+..## ..+##.. ...+##. ..+##+. .#..##. ++++##+ ###++#+ ...+#+. .##+##. +##++## .+##+..",
  "##+..## ..+##.. ..+#+.. ....+## #+.+##+ .....## ##...## ...##.. ##+.+#+ .++++## .+##+..",
  "+#+..## ..+##.. .+#+... .....## ####### .....## ##...## ..+#+.. ##..+## ....+#+ .+##+..",
  "+##++#+ ..+##.. +##++++ #++.+## ....##. #++.+#+ +##.+#+ ..#+... ##+.+#+ +++.+#+ .+##+..",
  ".+###+. +###### ####### +####+. ....##+ +####+. .+###+. .+#+... .+###+. .####+. .+##+..",
]

// How dark each pixel in a column is, from 0 for the board's paper to 1 for its ink.
type Column = List<F64>

fn is_inked(darkness: F64) -> Bool { darkness > 0.4 }

fn is_paper(tab: BrowserTab, point: Vector) -> Bool {
  color = tab.color_at(canvas, point.x, point.y)
  (color.r, color.g, color.b) == (253, 246, 227)
}

// What the board says, or none if there's no board.
pub fn read_board(tab: BrowserTab, hill: Hill) -> Text? {
  // The board swells from its tip as a duck goes by. At rest its top is 42 above that.
  tip = bend(hill.hillside().gate()) + Vector { x: -12.0, y: -72.0 }
  heights = List.filled_by(15, step => 54.0 - F64(step))
  top = try heights.first_where(height => is_paper(tab, tip - Vector { y: height }))
  scale = (top + 0.5) / 42.0
  corner = tip + Vector { x: -52.0, y: -36.0 } * scale
  columns = List.filled_by((104.0 * scale).to_int_clamped(0), x => {
    List.filled_by((24.0 * scale).to_int_clamped(0), y => {
      F64(253 - tab.color_at(canvas, corner.x + F64(x), corner.y + F64(y)).r) / 202.0
    })
  })

  var text = "", mark = List<Column>()
  for column in columns {
    if column.any(is_inked) {
      mark.push(column)
    } else if not mark.is_empty() {
      text.add(read_mark(mark))
      mark.clear()
    }
  }

  // An o has the shape of a 0, and is told by the f that follows it.
  text.replace("0f", " of ")
}

fn read_mark(mark: [Column]) -> Text {
  top = mark.filter_map(column => column.find_where(is_inked)).min() else panic("no ink")
  bottom = mark.filter_map(column => column.find_last_where(is_inked)).max() else panic("no ink")
  trimmed = mark.map(column => column[top..=bottom].map(darkness => darkness))
  misfits = List.filled_by(letters.size, letter => (misfit(trimmed, letter), letter))
  (_, best) = misfits.min_by(fit => fit.0) else panic("no letters")
  letters[best..=best]
}

// How unlike a letter's shape the mark is, once it's been stretched to the same size.
fn misfit(mark: [Column], letter: Int) -> F64 {
  var total = 0.0
  for y, row in shapes {
    for x in 0..shape_width {
      var darkness = 0.0
      for sample in 0..16 {
        column = mark[(x * 4 + sample % 4) * mark.size / (shape_width * 4)]
        darkness += column[(y * 4 + sample / 4) * column.size / (shapes.size * 4)] / 16.0
      }

      wanted = match row[letter * (shape_width + 1) + x] {
        '#' => 1.0
        '+' => 0.5
        else => 0.0
      }

      total += (darkness - wanted) * (darkness - wanted)
    }
  }

  total
}
