// The camera that the window has, for the picture and the pointers alike.
import browser
import ./art/camera { Camera, bend, slide_after }
import ./rules/flag { Flag }

pub var whole = window_camera()

// This follows the flag in any window, so it's ready for a phone that's turned upright.
var slide = 0.0

pub live in_play = @whole.in_play(@slide)

fn window_camera() -> Camera {
  (width, height) = Window.size()
  Camera(width, height, window.device_pixel_ratio)
}

task follow_window {
  loop {
    await Window.wait_for(["resize"])
    @whole = window_camera()
  }
}

pub fn go_to_left_end() { @slide = 0.0 }

pub fn follow(flag: Flag) { @slide = slide_after(@slide, bend(flag.at).x) }
