// Says why a day is waiting, in the middle of whatever part of the window is on the screen.
import ./art/camera { Pinch }
import ./rules/vector { Vector }
import ./viewpoint

pub view Waiting() {
  pinch = viewpoint.pinch else Pinch { corner: Vector {}, zoom: 1.0 }

  <div
    class="waiting"
    style.left="{pinch.corner.x}px"
    style.top="{pinch.corner.y}px"
    style.scale="{1.0 / pinch.zoom}"
  >
    <p class="paper" role="alert">
      if viewpoint.pinch is none {
        "The day is waiting for the browser’s graphics to come back."
      } else {
        "The day is waiting. Pinch back to see the whole window."
      }
    </p>
  </div>
}
