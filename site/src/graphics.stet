// A reset of the browser's graphics takes each canvas away, and later gives it back blank. So every
// canvas has a watch, and the task that paints it restarts on that watch's `restorations`.
import browser

pub helper canvas_watch() {
  pub var canvas: HTMLCanvasElement? = none
  pub var is_lost = false
  pub var restorations = 0

  // This lasts as long as the task or the `on.mount` that calls it.
  pub fn watch(element: HTMLCanvasElement) {
    @canvas = element
    @is_lost = false
    element.on_contextlost(_ => @is_lost = true)
    element.on_contextrestored(_ => {
      @is_lost = false
      @restorations += 1
    })
  }
}

// A day is painted on one canvas, with its scenery copied from another, so it needs them both.
pub live foreground = canvas_watch()
pub live backdrop = canvas_watch()

pub live can_paint_the_day = not @foreground.is_lost and not @backdrop.is_lost
