// The camera that the window has, for the picture and the pointers alike.
import browser
import ./art/camera { Camera }

pub var in_play = window_camera()

fn window_camera() -> Camera {
  (width, height) = Window.size()
  Camera(width, height, window.device_pixel_ratio)
}

task follow_window {
  loop {
    await Window.wait_for(["resize"])
    @in_play = window_camera()
  }
}
