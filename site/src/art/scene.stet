// The whole picture of a day, from back to front.
import browser
import ../rules/day { Day, dusk_ticks, ticks_per_second }
import ../rules/hillside { Area, Hillside }
import ./brush { Pen, frame }
import ./camera { Camera }
import ./land
import ./plants
import ./sky
import ./water

// Paints the scenery once, on a canvas of its own, so that each frame has only to copy it.
pub fn backdrop_for(camera: Camera, hillside: Hillside) -> HTMLCanvasElement {
  canvas = document.create_element("canvas")
  canvas.width = camera.pixel_width()
  canvas.height = camera.pixel_height()
  if canvas.get_context("2d") is some(pen) {
    frame(pen, camera.view())
    land.paint(pen, camera.view(), hillside)
  }

  canvas
}

pub fn paint(pen: Pen, view: Area, backdrop: HTMLCanvasElement, day: Day) {
  seconds = F64(day.tick) / F64(ticks_per_second)
  hour = hour_of(day)
  frame(pen, view)
  sky.paint(pen, view, hour, seconds)
  pen.draw_image(backdrop, view.left, view.top, view.width(), view.height())
  water.paint(pen, day.hillside, hour, seconds)
  plants.paint(pen, day.crop, day.tick)
  sky.cast_light(pen, view, hour)
}

// After an early call home, the sun hurries to catch up.
fn hour_of(day: Day) -> F64 {
  by_the_clock =
    F64(min(day.tick, day.sunset_at)) / F64(day.hill.daylight_seconds * ticks_per_second)
  since_sunset = F64(max(day.tick - day.sunset_at, 0))
  min(by_the_clock + since_sunset / 120.0, 1.0) + since_sunset / F64(dusk_ticks)
}
