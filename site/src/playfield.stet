// The canvas that fills the window, on which the day is played.
import browser
import ./art/scene
import ./game
import ./graphics
import ./input
import ./viewpoint

live lens = if game.screen is :playing | :paused { viewpoint.in_play } else { viewpoint.whole }

live whereabouts = match game.today.hillside.plot_at(game.today.flag.at) {
  some(plot) => "The flag is over {plot.name}."
  none => "The flag is over dry land."
}

pub view Playfield() {
  live hill = game.today.hill
  live is_close = @lens.slide is not none
  live restorations = graphics.foreground.restorations + graphics.backdrop.restorations

  task paint_frames {
    run while graphics.foreground.canvas is some(canvas)

    // One backdrop does for wherever the view slides.
    restart on viewpoint.whole, @is_close, @hill, @restorations

    await next_draw()
    pen = canvas.get_context("2d") else return
    backdrop = scene.backdrop_for(@lens, game.today.hillside)
    graphics.backdrop.watch(backdrop)
    loop {
      aim = if game.screen == :playing { input.aim } else { none }
      scene.paint(pen, @lens, backdrop, game.today, game.snail_bubbles, aim)

      // A day that's paused or over needs no more painting.
      painted = (game.today.tick, game.screen)
      await until (game.today.tick, game.screen) != painted
    }
  }

  <canvas
    id="playfield"
    class.pinched={viewpoint.pinch is not none}
    width={@lens.pixel_width()}
    height={@lens.pixel_height()}
    tabindex="-1"
    role="img"
    aria-label="The rice terraces. {@whereabouts}"
    on.mount={graphics.foreground.watch(element)}
    on.pointerdown={input.press_pointer(event)}
    on.pointermove={input.move_on_picture(event)}
    on.pointerup={input.release_pointer(event)}
    on.pointercancel={input.release_pointer(event)}
    on.pointerleave={input.leave_picture(event)}
    on.contextmenu.prevent={}
  ></canvas>
}
