// Says why a day is waiting, in the middle of whatever part of the window is on the screen.
import ./viewpoint

pub view Waiting() {
  if viewpoint.pinch is some(pinch) {
    <div
      class="waiting"
      style.left="{pinch.corner.x}px"
      style.top="{pinch.corner.y}px"
      style.scale="{1.0 / pinch.zoom}"
    >
      <p class="paper" role="alert">"The day is waiting. Pinch back to see the whole window."</p>
    </div>
  } else {
    <div class="waiting">
      <p class="paper" role="alert">
        "The day is waiting for the browser’s graphics to come back."
      </p>
    </div>
  }
}
