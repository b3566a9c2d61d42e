// Where things on the hillside appear in the window.
import ../rules/hillside { Area }
import ../rules/vector { Vector }

// The part of the picture that has the whole hillside. A window of another shape shows more round
// it.
const hill_area = Area { left: 0.0, top: 0.0, right: 1280.0, bottom: 800.0 }

// A window that's upright, and no wider than this, gets a close view of half the picture's width.
const widest_phone = 600.0
const close_width = 640.0

// Drawing more pixels than this costs frames, and nobody sees the difference.
const most_pixels = 4_000_000.0

// The window's size is in CSS pixels, and `density` is the canvas's pixels to each of those.
// Only a close view has a `slide`, which is how far it is from the picture's left end.
pub data Camera { width: F64, height: F64, density: F64, slide: F64? = none }

pub fn Camera.new(width: Int, height: Int, pixel_ratio: F64) -> Camera {
  (across, down) = (F64(max(width, 1)), F64(max(height, 1)))
  density = min(pixel_ratio, (most_pixels / (across * down)).sqrt())
  Camera { width: across, height: down, density }
}

pub fn Camera.pixel_width(self) -> Int { (@width * @density).round().to_int_clamped(1) }
pub fn Camera.pixel_height(self) -> Int { (@height * @density).round().to_int_clamped(1) }

// The camera for a day that's being played, which comes close only on an upright phone.
pub fn Camera.in_play(self, slide: F64) -> Camera {
  is_upright_phone = @width <= widest_phone and @height * 3.0 >= @width * 4.0
  if is_upright_phone { Camera { ..self, slide } } else { self }
}

// Slides just far enough to have the flag in the middle third, or as far as the picture goes.
// `flag_x` is how far across the picture the flag is.
pub fn slide_after(slide: F64, flag_x: F64) -> F64 {
  // The middle third is from 213⅓ to 426⅔ past the view's left side.
  spec is_sensible = 0.0 <= slide <= 640.0 and flag_x.abs() <= 1e6
  claim if is_sensible { 0.0 <= result <= 640.0 }
  claim if is_sensible { flag_x - result >= 213.33 or result == 0.0 }
  claim if is_sensible { flag_x - result <= 426.67 or result == 640.0 }

  // The view moves only after a flag that's at the very edge of that, and so no further than it
  // must.
  claim if is_sensible and result > slide { flag_x - result >= 426.66 }
  claim if is_sensible and result < slide { flag_x - result <= 213.34 }

  third = close_width / 3.0
  slide.clamp(flag_x - 2.0 * third, flag_x - third).clamp(0.0, hill_area.width() - close_width)
}

fn Camera.zoom(self) -> F64 {
  if @slide is not none { return @width / close_width }
  min(@width / hill_area.width(), @height / hill_area.height())
}

// All of the picture that the window can show, by sliding if it has to.
pub fn Camera.panorama(self) -> Area {
  spare = (Vector { x: @width, y: @height } / @zoom() - hill_area.at(1.0, 1.0)) / 2.0
  beside = if @slide is none { spare.x } else { 0.0 }
  Area {
    left: -beside,
    top: -spare.y,
    right: hill_area.right + beside,
    bottom: hill_area.bottom + spare.y,
  }
}

// The part of the picture that the window shows.
pub fn Camera.view(self) -> Area {
  slide = @slide else return @panorama()

  // The scenery is copied from a canvas of its own, and would blur if it fell between pixels.
  pixels = F64(@pixel_width())
  left = (slide / close_width * pixels).round() / pixels * close_width
  Area { ..@panorama(), left, right: left + close_width }
}

// The place on the hillside that's under a point of the window.
pub fn Camera.place_at(self, point: Vector) -> Vector {
  unbend(@view().at(point.x / @width, point.y / @height))
}

// A pinch enlarges the window `zoom` times, and this `corner` of it is at the screen's top left.
pub data Pinch { corner: Vector, zoom: F64 }

// Where a point of the window is on the screen.
pub fn Pinch.on_screen(self, point: Vector) -> Vector { (point - @corner) * @zoom }

// Where a place on the hillside is in the picture. This turns the rules' rectangles into terraces
// that follow the curve of the hill.
pub fn bend(place: Vector) -> Vector {
  (x, y) = (place.x, place.y)
  from_middle = (x - 680.0) / 600.0
  ripple = 11.0 * (x / 135.0 + y / 170.0).sin() + 5.0 * (x / 64.0 - y / 210.0).sin()
  Vector {
    x: x + 14.0 * (y / 70.0 + x / 310.0).sin(),
    y: y - 52.0 * from_middle * from_middle + ripple,
  }
}

// The bend is gentle, so a guess that's corrected a few times comes out right.
pub fn unbend(point: Vector) -> Vector {
  var place = point
  for _ in 0..8 { place += point - bend(place) }
  place
}
