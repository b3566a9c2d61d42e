// The camera that the window has, for the picture and the pointers alike.
import browser
import ./art/camera { Camera, Pinch, bend, slide_after }
import ./rules/flag { Flag }
import ./rules/vector { Vector }

pub var whole = window_camera()

// This follows the flag in any window, so it's ready for a phone that's turned upright.
var slide = 0.0

pub live in_play = @whole.in_play(@slide)

// There's none while the whole window is on the screen.
pub var pinch = pinch_in_force()

fn window_camera() -> Camera {
  (width, height) = Window.size()
  Camera(width, height, window.device_pixel_ratio)
}

task follow_window {
  loop {
    await Window.wait_for(["resize"])
    @whole = window_camera()
  }
}

// The browser's own scale won't do, since a phone that shows a desktop's layout starts below 1.
fn pinch_in_force() -> Pinch? {
  shown = try window.visual_viewport

  // This is rounded to a whole pixel, and the width that's shown isn't.
  width = F64(document.document_element.client_width)
  if shown.width > width - 1.0 { return none }
  Pinch { corner: Vector { x: shown.offset_left, y: shown.offset_top }, zoom: width / shown.width }
}

task follow_pinch {
  shown = window.visual_viewport else return
  shown.on_scroll(_ => @pinch = pinch_in_force())
  loop {
    @pinch = pinch_in_force()
    _ = await shown.next_resize()
  }
}

pub fn go_to_left_end() { @slide = 0.0 }

pub fn follow(flag: Flag) { @slide = slide_after(@slide, bend(flag.at).x) }
