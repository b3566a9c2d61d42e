// The sky, and the light that it gives. `hour` runs from 0 at dawn to 1 at sunset, and 2 at dark.
import browser
import math { pi }
import ../rules/hillside { Area }
import ./brush { Pen, fill_area, jitter, oval }

pub data Color { red: F64, green: F64, blue: F64 }

pub fn Color.css(self, alpha: F64 = 1.0) -> Text { "rgb({@red} {@green} {@blue} / {alpha})" }

fn rgb(red: Int, green: Int, blue: Int) -> Color {
  Color { red: F64(red), green: F64(green), blue: F64(blue) }
}

// The colors of the top of the sky, of the horizon, and of the light on the land.
table Light | hour: F64 | zenith: Color      | horizon: Color     | tint: Color {
  dawn      | 0.0       | rgb(132, 190, 226) | rgb(255, 238, 204) | rgb(255, 250, 238)
  noon      | 0.4       | rgb(104, 178, 230) | rgb(220, 241, 240) | rgb(255, 255, 255)
  afternoon | 0.8       | rgb(124, 174, 222) | rgb(255, 232, 186) | rgb(255, 244, 220)
  sunset    | 1.0       | rgb(150, 140, 214) | rgb(255, 190, 120) | rgb(255, 222, 188)
  twilight  | 1.5       | rgb(104, 92, 180)  | rgb(255, 172, 140) | rgb(216, 188, 200)
  dark      | 2.0       | rgb(56, 58, 124)   | rgb(206, 150, 176) | rgb(136, 142, 196)
}

fn blend(hour: F64, color_of: fn(Light) -> Color) -> Color {
  next = Light.all.find_where(light => light.hour > hour) else return color_of(:dark)
  (from, to) = (Light.all[max(next - 1, 0)], Light.all[next])
  share = (hour - from.hour) / (to.hour - from.hour)
  (a, b) = (color_of(from), color_of(to))
  Color {
    red: (a.red + (b.red - a.red) * share).round(),
    green: (a.green + (b.green - a.green) * share).round(),
    blue: (a.blue + (b.blue - a.blue) * share).round(),
  }
}

pub fn horizon_color(hour: F64) -> Color { blend(hour, light => light.horizon) }

pub fn paint(pen: Pen, view: Area, hour: F64, seconds: F64) {
  sky = pen.create_linear_gradient(0, view.top - 20.0, 0, 190)
  sky.add_color_stop(0, blend(hour, light => light.zenith).css())
  sky.add_color_stop(1, horizon_color(hour).css())
  pen.fill_style = sky
  fill_area(pen, Area { ..view, bottom: 400.0 })
  paint_sun(pen, hour)
  for cloud in 0..7 { paint_cloud(pen, view, F64(cloud) + 1.0, seconds) }
}

// The sun is the day's clock. It touches the mountains at sunset.
fn paint_sun(pen: Pen, hour: F64) {
  x = 170.0 + 950.0 * min(hour, 1.0)
  y = 128.0 - 40.0 * (min(hour, 1.0) * pi).sin() + 110.0 * max(hour - 1.0, 0.0)
  for (radius, alpha) in [(70.0, 0.12), (46.0, 0.2), (27.0, 1.0)] {
    oval(pen, "rgb(255 248 206 / {alpha})", x, y, radius, radius)
  }
}

fn paint_cloud(pen: Pen, view: Area, seed: F64, seconds: F64) {
  span = view.width() + 300.0
  x = view.left - 150.0 + (seed * span / 7.0 + seconds * (2.0 + jitter(seed) * 3.0)).floor_mod(span)
  y = view.top + 30.0 + jitter(seed * 3.1) * (90.0 - view.top)
  size = 0.7 + jitter(seed * 7.7) * 0.6
  pen.begin_path()
  for (across, radius) in [(-40.0, 15.0), (-14.0, 27.0), (18.0, 20.0), (44.0, 11.0)] {
    pen.ellipse(x + across * size, y, radius * size * 1.3, radius * size, 0, pi, 0)
  }

  brush.fill(pen, "rgb(255 255 255 / 0.6)")
}

// Colors everything that has been painted so far with the light of the hour.
pub fn cast_light(pen: Pen, view: Area, hour: F64) {
  pen.global_composite_operation = :multiply
  pen.fill_style = blend(hour, light => light.tint).css()
  fill_area(pen, view)
  pen.global_composite_operation = :source_over
}

pub fn paint_fireflies(pen: Pen, view: Area, hour: F64, seconds: F64) {
  if hour < 1.0 { return }
  for firefly in 1..=40 {
    seed = F64(firefly)
    home = Area { ..view, top: 260.0 }.at(jitter(seed), jitter(seed + 0.5))
    (x, y) =
      (home.x + 24.0 * (seconds * 0.4 + seed).sin(), home.y + 14.0 * (seconds * 0.6 - seed).sin())
    glow = min((hour - 1.0) * 3.0, 1.0) * max((seconds * 1.3 + seed * 2.0).sin(), 0.0)
    oval(pen, "rgb(240 255 150 / {glow * 0.2})", x, y, 7.0, 7.0)
    oval(pen, "rgb(250 255 190 / {glow})", x, y, 1.8, 1.8)
  }
}
