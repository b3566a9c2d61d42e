import ../rules/hills { Hill }

// Where a place on the hillside is in the window. It's shared from here, since the zoom is private.
pub fn window_point(camera: Camera, place: Vector) -> Vector {
  (bend(place) - camera.view().at(0.0, 0.0)) * camera.zoom()
}

type Pixels = Int where 100 <= it <= 8000

test "in any window, every terrace is in view and can be pointed at" (
  width: Pixels,
  height: Pixels,
  hill: Hill,
) {
  camera = Camera(width, height, 2.0)
  for plot in hill.hillside().plots {
    for across in 0..=10 {
      for down in [0.0, 1.0] {
        place = plot.water().at(F64(across) / 10.0, down)
        point = window_point(camera, place)
        expect 0.0 < point.x < F64(width) and 0.0 < point.y < F64(height)
        expect unbend(bend(place)).is_within(0.1, place)
      }
    }
  }
}

test "a wide window shows more at each side, and a huge one is drawn with fewer pixels" {
  expect Camera(800, 400, 1.0).view()
    == Area { left: -160.0, top: 0.0, right: 1440.0, bottom: 800.0 }
  expect Camera(800, 400, 2.0).pixel_width() == 1600
  expect Camera(4000, 4000, 2.0).pixel_width() == 2000
}

test "a window that's narrow and upright shows half of the picture's width" {
  (width, height) = each((390, 844), (600, 800), (390, 520))
  expect Camera(width, height, 1.0).in_play(0.0).view().width() == 640.0
}

test "any other window keeps the whole view" {
  (width, height) = each((601, 900), (600, 799), (390, 519), (844, 390), (1280, 800))
  expect Camera(width, height, 1.0).in_play(300.0) == Camera(width, height, 1.0)
}

// The middle third is from 213⅓ to 426⅔ past the view's left side.
test "the view slides only once the flag leaves its middle third, and stops at each end" {
  for (from, flag_x, to) in [
    (100.0, 314.0, "100.0"), (100.0, 526.0, "100.0"), (100.0, 530.0, "103.3"),
    (100.0, 310.0, "96.7"), (100.0, -40.0, "0.0"), (600.0, 1380.0, "640.0"),
  ] {
    expect slide_after(from, flag_x).to_fixed(1) == to
  }
}

type PhoneWidth = Int where 100 <= it <= 600
type Tenths = Int where 0 <= it <= 6400

test "a close view is twice as large, on whole pixels of the picture, and always at one height" (
  width: PhoneWidth,
  taller: u8,
  tenths: Tenths,
) {
  whole = Camera(width, (width * 4).ceil_div(3) + Int(taller) * 4, each(1.0, 2.625, 3.0))
  camera = whole.in_play(F64(tenths) / 10.0)
  view = camera.view()
  expect camera.zoom() == 2.0 * whole.zoom() and camera.pixel_width() == whole.pixel_width()
  expect 0.0 <= view.left and view.right <= 1280.0 and view.top < 0.0 and view.bottom > 800.0
  expect view.top == whole.in_play(0.0).view().top

  pixel = 640.0 / F64(camera.pixel_width())
  expect (view.left - F64(tenths) / 10.0).abs() <= pixel * 0.501
  expect (view.left / pixel - (view.left / pixel).round()).abs() < 1e-6
}

test "wherever the view has slid, a point of the window is over the place that's painted there" (
  width: PhoneWidth,
  tenths: Tenths,
  hill: Hill,
) {
  camera = Camera(width, width * 2, 2.0).in_play(F64(tenths) / 10.0)
  for plot in hill.hillside().plots {
    for place in [plot.water().at(0.0, 0.0), plot.water().at(0.5, 0.5), plot.water().at(1.0, 1.0)] {
      expect camera.place_at(window_point(camera, place)).is_within(0.1, place)
    }
  }
}
