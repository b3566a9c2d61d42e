// The canvas that fills the window.
import browser
import ./art/scene
import ./game
import ./input
import ./viewpoint

// A reset of the browser's graphics takes each canvas away, and later gives it back blank.
var is_canvas_lost = false
var is_backdrop_lost = false
var restorations = 0

pub live can_be_painted = not @is_canvas_lost and not @is_backdrop_lost

live lens = if game.screen is :playing | :paused { viewpoint.in_play } else { viewpoint.whole }

live whereabouts = match game.today.hillside.plot_at(game.today.flag.at) {
  some(plot) => "The flag is over {plot.name}."
  none => "The flag is over dry land."
}

fn watch_for_resets(canvas: HTMLCanvasElement) {
  canvas.on_contextlost(_ => @is_canvas_lost = true)
  canvas.on_contextrestored(_ => {
    @is_canvas_lost = false
    @restorations += 1
  })
}

pub view Stage() {
  live hill = game.today.hill
  live is_close = @lens.slide is not none

  task paint_frames {
    // One backdrop does for wherever the view slides.
    restart on viewpoint.whole, @is_close, @hill, @restorations

    await next_draw()
    canvas = document.element("canvas#stage")
    pen = canvas.get_context("2d") else return
    backdrop = scene.backdrop_for(@lens, game.today.hillside)
    @is_backdrop_lost = false
    backdrop.on_contextlost(_ => @is_backdrop_lost = true)
    backdrop.on_contextrestored(_ => @restorations += 1)
    loop {
      aim = if game.screen == :playing { input.aim } else { none }
      scene.paint(pen, @lens, backdrop, game.today, game.snail_bubbles, aim)

      // A day that's paused or over needs no more painting.
      painted = (game.today.tick, game.screen)
      await until (game.today.tick, game.screen) != painted
    }
  }

  <canvas
    id="stage"
    class.pinched={viewpoint.pinch is not none}
    width={@lens.pixel_width()}
    height={@lens.pixel_height()}
    tabindex="-1"
    role="img"
    aria-label="The rice terraces. {@whereabouts}"
    on.mount={watch_for_resets(element)}
    on.pointerdown={input.press_pointer(event)}
    on.pointermove={input.move_on_picture(event)}
    on.pointerup={input.release_pointer(event)}
    on.pointercancel={input.release_pointer(event)}
    on.pointerleave={input.leave_picture(event)}
    on.contextmenu.prevent={}
  ></canvas>
}
