// Looks for things in the picture of the day. It works out for itself where they should be in the
// window, so that a slip in the camera can't fool it.
import math { tau }
import test_tabs { BrowserTab, TestColor, wait }
import ../art/camera { bend }
import ../rules/crop { Crop, Rice }
import ../rules/duck { Temper }
import ../rules/vector { Vector }
import ./playing { canvas }

// What a window should show: the part of the picture that's `width` across from `left`, with the
// picture's middle line halfway down.
pub data Shot { window: Vector, left: F64, width: F64 }

pub fn whole_shot(width: F64, height: F64) -> Shot {
  across = max(1280.0, 800.0 * width / height)
  Shot { window: Vector { x: width, y: height }, left: 640.0 - across / 2.0, width: across }
}

pub fn close_shot(left: F64) -> Shot {
  Shot { window: Vector { x: 390.0, y: 844.0 }, left, width: 640.0 }
}

// The window that a test opens with, where one unit of the picture is one pixel.
pub const laptop_shot = whole_shot(1280.0, 800.0)

pub fn Shot.pixel_of(self, point: Vector) -> Vector {
  (point - Vector { x: @left, y: 400.0 }) * (@window.x / @width) + Vector { y: @window.y / 2.0 }
}

pub fn Shot.color(self, tab: BrowserTab, point: Vector) -> TestColor {
  pixel = @pixel_of(point)
  tab.color_at(canvas, pixel.x, pixel.y)
}

// The color that's painted `above` a place on the hillside.
pub fn color_over(
  tab: BrowserTab,
  x: F64,
  y: F64,
  above: F64 = 0.0,
  shot: Shot = laptop_shot,
) -> TestColor {
  shot.color(tab, bend(Vector { x, y }) - Vector { y: above })
}

// The keeper's shirt is the only deep blue in the picture.
pub fn keeper_is_at(tab: BrowserTab, x: Int, y: Int, shot: Shot = laptop_shot) -> Bool {
  [-4.0, 4.0].any(side => {
    shirt = color_over(tab, F64(x) + side, F64(y), above: 26.0, shot: shot)
    shirt.b > shirt.g + 45 and shirt.r < 90
  })
}

// A flag that's at rest hangs from 56 above the water, give or take 2, and a flapping one dips well
// below that. This watches the top of its red cloth for a second and a half.
pub fn is_flapping_at(tab: BrowserTab, x: F64, y: F64) -> Bool {
  tops = List.filled_by(6, _ => {
    wait(250ms)
    List.filled_by(40, step => 64.0 - F64(step)).first_where(height => {
      color = color_over(tab, x, y, above: height)
      color.r > color.g + 120
    }) else panic("the flag isn't there")
  })

  tops.any(top => top < 48.0)
}

// The temper that a player would guess from a duck's breast: dark brown, tan or white.
pub fn temper_by_color(color: TestColor) -> Temper? {
  if color.r > 225 and color.b > 190 { return :shy }
  if color.r < color.b + 45 { return none }
  if color.r > 170 { :steady } else { :bold }
}

// The colors that a warning is painted in.
pub type Paint = amber | red | other

pub fn paint_of(color: TestColor) -> Paint {
  match (color.r, color.g, color.b) {
    (255, 196, 0) => :amber
    (255, 48, 32) => :red
    else => :other
  }
}

// Checks a patch's ring at twelve places round the clock, and returns how many of them are filled.
// It leaves out those that a neighbor's ring overlaps, and the very tip of the filled part.
pub fn read_ring(tab: BrowserTab, rice: Rice, crop: Crop, shot: Shot = laptop_shot) -> Int {
  share = F64(rice.patch.warned_ticks()) / 120.0
  paint: Paint = if share < 0.7 { :amber } else { :red }
  rivals = crop.rice.filter(other => other.at != rice.at and other.patch.is_warning())
  var filled = 0
  for hour in 0..12 {
    turn = (F64(hour) + 0.75) / 12.5
    point = bend(rice.at) + Vector { x: (turn * tau).sin(), y: -(turn * tau).cos() } * 33.0
    if (turn - share).abs() < 0.025 or rivals.any(other => bend(other.at).is_within(44.0, point)) {
      continue
    }

    expect (rice.at, hour, paint_of(shot.color(tab, point)))
      == (rice.at, hour, if turn < share { paint } else { :other })
    if turn < share { filled += 1 }
  }

  // Even a ring that has only just appeared has its badge.
  badge = bend(rice.at) - Vector { y: 40.0 }
  if not rivals.any(other => bend(other.at).is_within(44.0, badge)) {
    expect (rice.at, paint_of(shot.color(tab, badge)))
      == (rice.at, if share > 0.0 { paint } else { :other })
  }

  filled
}
