// The canvas that fills the window.
import browser
import ./art/scene
import ./game
import ./input
import ./viewpoint

live lens = if game.screen is :playing | :paused { viewpoint.in_play } else { viewpoint.whole }

live whereabouts = match game.today.hillside.plot_at(game.today.flag.at) {
  some(plot) => "The flag is over {plot.name}."
  none => "The flag is over dry land."
}

pub view Stage() {
  live hill = game.today.hill
  live is_close = @lens.slide is not none

  task paint_frames {
    // One backdrop does for wherever the view slides.
    restart on viewpoint.whole, @is_close, @hill

    await next_draw()
    canvas = document.element("canvas#stage")
    pen = canvas.get_context("2d") else return
    backdrop = scene.backdrop_for(@lens, game.today.hillside)
    loop {
      aim = if game.screen == :playing { input.aim } else { none }
      scene.paint(pen, @lens, backdrop, game.today, game.snail_bubbles, aim)

      // A day that's paused or over needs no more painting.
      painted = (game.today.tick, game.screen)
      await until (game.today.tick, game.screen) != painted
    }
  }

  <canvas
    id="stage"
    class.pinched={viewpoint.pinch is not none}
    width={@lens.pixel_width()}
    height={@lens.pixel_height()}
    tabindex="-1"
    role="img"
    aria-label="The rice terraces. {@whereabouts}"
    on.pointerdown={input.press_pointer(event)}
    on.pointermove={input.move_pointer(event)}
    on.pointerup={input.release_pointer(event)}
    on.pointercancel={input.release_pointer(event)}
    on.pointerleave={input.lose_pointer(event)}
    on.contextmenu.prevent={}
  ></canvas>
}
