// Says why a day is waiting, in the middle of whatever part of the window is on the screen.
import ./viewpoint

pub view Waiting() {
  pinch = viewpoint.pinch else return

  <div
    class="waiting"
    style.left="{pinch.corner.x}px"
    style.top="{pinch.corner.y}px"
    style.scale="{1.0 / pinch.zoom}"
  >
    <p class="paper" role="alert">"The day is waiting. Pinch back to see the whole window."</p>
  </div>
}
