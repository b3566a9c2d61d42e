// The canvas that fills the window.
import browser
import ./art/camera { Camera }
import ./art/scene
import ./game

var lens = window_camera()

fn window_camera() -> Camera {
  (width, height) = Window.size()
  Camera(width, height, window.device_pixel_ratio)
}

task follow_window {
  loop {
    await Window.wait_for(["resize"])
    @lens = window_camera()
  }
}

pub view Stage() {
  live hill = game.today.hill

  task paint_frames {
    restart on @lens, @hill

    await next_draw()
    canvas = document.element("canvas#stage")
    pen = canvas.get_context("2d") else return
    backdrop = scene.backdrop_for(@lens, game.today.hillside)
    loop {
      scene.paint(pen, @lens.view(), backdrop, game.today)
      _ = await Window.next_frame()
    }
  }

  <canvas
    id="stage"
    width={@lens.pixel_width()}
    height={@lens.pixel_height()}
    role="img"
    aria-label="The rice terraces"
  ></canvas>
}
