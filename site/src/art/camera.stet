// Where things on the hillside appear in the window.
import ../rules/hillside { Area }
import ../rules/vector { Vector }

// The part of the picture that's always in view. A window of another shape shows more round it.
const stage = Area { left: 0.0, top: 0.0, right: 1280.0, bottom: 800.0 }

// Drawing more pixels than this costs frames, and nobody sees the difference.
const most_pixels = 4_000_000.0

// The window's size is in CSS pixels, and `density` is the canvas's pixels to each of those.
pub data Camera { width: F64, height: F64, density: F64 }

pub fn Camera.new(width: Int, height: Int, pixel_ratio: F64) -> Camera {
  (across, down) = (F64(max(width, 1)), F64(max(height, 1)))
  density = min(pixel_ratio, (most_pixels / (across * down)).sqrt())
  Camera { width: across, height: down, density }
}

pub fn Camera.pixel_width(self) -> Int { (@width * @density).round().to_int_clamped(1) }
pub fn Camera.pixel_height(self) -> Int { (@height * @density).round().to_int_clamped(1) }

fn Camera.zoom(self) -> F64 { min(@width / stage.width(), @height / stage.height()) }

// The part of the picture that the window shows.
pub fn Camera.view(self) -> Area {
  spare = (Vector { x: @width, y: @height } / @zoom() - stage.at(1.0, 1.0)) / 2.0
  Area {
    left: -spare.x,
    top: -spare.y,
    right: stage.right + spare.x,
    bottom: stage.bottom + spare.y,
  }
}

// Where a place on the hillside is in the picture. This turns the rules' rectangles into terraces
// that follow the curve of the hill.
pub fn bend(place: Vector) -> Vector {
  (x, y) = (place.x, place.y)
  from_middle = (x - 680.0) / 600.0
  ripple = 11.0 * (x / 135.0 + y / 170.0).sin() + 5.0 * (x / 64.0 - y / 210.0).sin()
  Vector {
    x: x + 14.0 * (y / 70.0 + x / 310.0).sin(),
    y: y - 52.0 * from_middle * from_middle + ripple,
  }
}

// The bend is gentle, so a guess that's corrected a few times comes out right.
pub fn unbend(point: Vector) -> Vector {
  var place = point
  for _ in 0..8 { place += point - bend(place) }
  place
}
