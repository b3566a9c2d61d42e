// The whole picture of a day, from back to front.
import browser
import ../rules/day { Day, dusk_ticks, ticks_per_second }
import ../rules/hillside { Hillside }
import ../rules/vector { Vector }
import ./brush { Pen, at_place, frame }
import ./bubbles { Bubbles }
import ./camera { Camera }
import ./ducks
import ./herder
import ./labels
import ./land
import ./plants
import ./signs
import ./sky
import ./water

// Paints the scenery once, on a canvas of its own, so that each frame has only to copy it.
pub fn backdrop_for(camera: Camera, hillside: Hillside) -> HTMLCanvasElement {
  canvas = document.create_element("canvas")
  canvas.width = camera.pixel_width() * (if camera.slide is none { 1 } else { 2 })
  canvas.height = camera.pixel_height()
  if canvas.get_context("2d") is some(pen) {
    frame(pen, camera.panorama())
    land.paint(pen, camera.panorama(), hillside)
  }

  canvas
}

pub fn paint(
  pen: Pen,
  camera: Camera,
  backdrop: HTMLCanvasElement,
  day: Day,
  bubbles: Bubbles,
  aim: Vector?,
) {
  // Whatever the hour, the picture has the warnings of the whole crop, and no brush goes over them.
  claim signs.paint_warnings called
  claim before signs.paint_warnings(_, _, crop) { identical(crop, day.crop) }
  claim before signs.paint_warnings(_, seen, _) { identical(seen, camera.view()) }
  claim before frame(_, framed) { identical(framed, camera.view()) }
  claim before brush.fill() { not signs.paint_warnings returned _ }
  claim before brush.fill_area() { not signs.paint_warnings returned _ }
  claim before brush.stroke() { not signs.paint_warnings returned _ }
  claim before brush.write() { not signs.paint_warnings returned _ }

  // It has the whole flock, both in the yard and out.
  claim paint_flock called
  claim before paint_flock(_, shown) { identical(shown, day) }

  // It has the terraces' labels.
  claim labels.paint called
  claim before labels.paint(_, _, labeled) { identical(labeled, day) }

  // From sunset on, it has the board over the gate.
  claim if day.phase() != :daylight { signs.paint_count called }
  claim before signs.paint_count(_, counted) { identical(counted, day) }

  seconds = F64(day.tick) / F64(ticks_per_second)
  hour = hour_of(day)
  (view, panorama) = (camera.view(), camera.panorama())
  frame(pen, view)
  sky.paint(pen, panorama, hour, seconds)
  pen.draw_image(backdrop, panorama.left, panorama.top, panorama.width(), panorama.height())
  water.paint(pen, day.hillside, hour, seconds)
  plants.paint(pen, day.crop, day.tick)
  labels.paint(pen, view, day)
  herder.paint_flag_ring(pen, day.flag, F64(day.tick))
  paint_flock(pen, day)
  herder.paint_keeper(pen, day.keeper, day.flag)
  sky.cast_light(pen, view, hour)
  sky.paint_fireflies(pen, panorama, hour, seconds)
  paint_thoughts(pen, day, bubbles)
  if day.phase() != :daylight { signs.paint_homecoming(pen, day) }
  if aim is some(place) { signs.paint_shortfall(pen, day, place) }
  herder.paint_pole(pen, day.keeper, day.flag, F64(day.tick))

  // The warnings come last, so that nothing can hide one.
  signs.paint_warnings(pen, view, day.crop)
}

// The ducks lower down the hill are nearer, and so are painted last.
fn paint_flock(pen: Pen, day: Day) {
  claim ducks.paint.calls.size == day.dawn.flock.size

  for duck in (day.flock.home + day.flock.out).sorted_by(duck => duck.at.y) {
    is_afloat = day.hillside.is_water(duck.at)
    at_place(pen, duck.at, () => ducks.paint(pen, duck, is_afloat, F64(day.tick)))
  }
}

fn paint_thoughts(pen: Pen, day: Day, bubbles: Bubbles) {
  claim ducks.paint_thought_of_snails.calls.size <= 6

  for duck in bubbles.puzzled_in(day) { at_place(pen, duck.at, () => ducks.paint_puzzlement(pen)) }
  for number in bubbles.holders {
    duck = day.flock.out.first_where(duck => duck.number == number) else continue
    at_place(pen, duck.at, () => ducks.paint_thought_of_snails(pen))
  }
}

// After an early call home, the sun hurries to catch up.
fn hour_of(day: Day) -> F64 {
  by_the_clock =
    F64(min(day.tick, day.sunset_at)) / F64(day.dawn.daylight_seconds() * ticks_per_second)
  since_sunset = F64(max(day.tick - day.sunset_at, 0))
  min(by_the_clock + since_sunset / 120.0, 1.0) + since_sunset / F64(dusk_ticks)
}
