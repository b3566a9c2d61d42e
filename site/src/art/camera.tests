import ../rules/hills { Hill }

// Where a place on the hillside is in the window.
pub fn window_point(camera: Camera, place: Vector) -> Vector {
  (bend(place) - camera.view().at(0.0, 0.0)) * camera.zoom()
}

type Pixels = Int where 100 <= it <= 8000

test "in any window, every terrace is in view and can be pointed at" (
  width: Pixels,
  height: Pixels,
  hill: Hill,
) {
  camera = Camera(width, height, 2.0)
  for plot in hill.hillside().plots {
    for across in 0..=10 {
      for down in [0.0, 1.0] {
        place = plot.water().at(F64(across) / 10.0, down)
        point = window_point(camera, place)
        expect 0.0 < point.x < F64(width) and 0.0 < point.y < F64(height)
        expect unbend(bend(place)).is_within(0.1, place)
      }
    }
  }
}

test "a wide window shows more at each side, and a huge one is drawn with fewer pixels" {
  expect Camera(800, 400, 1.0).view()
    == Area { left: -160.0, top: 0.0, right: 1440.0, bottom: 800.0 }
  expect Camera(800, 400, 2.0).pixel_width() == 1600
  expect Camera(4000, 4000, 2.0).pixel_width() == 2000
}
