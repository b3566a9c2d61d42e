// Small pictures that sit among the page's words.
import browser
import ./art/snapshots
import ./rules/crop { Crop }
import ./rules/duck { Temper }
import ./rules/hillside { Plot }

// A canvas comes back blank from a reset of the browser's graphics.
fn keep_painted(canvas: HTMLCanvasElement, paint: fn()) {
  loop {
    paint()
    _ = await canvas.next_contextrestored()
  }
}

pub view TerracePicture(terrace: Plot, crop: Crop, label: Str) {
  var mounted: HTMLCanvasElement? = none

  task paint {
    run while @mounted is some(canvas)

    // Another tab can change the crop while this is showing.
    restart on crop

    await keep_painted(canvas, () => snapshots.paint_terrace(canvas, terrace, crop))
  }

  <canvas
    width={snapshots.terrace_width}
    height={snapshots.terrace_height}
    role="img"
    aria-label={label}
    on.mount={@mounted = element}
  ></canvas>
}

pub view DuckPicture(temper: Temper) {
  <canvas
    class="duck"
    width="108"
    height="108"
    aria-hidden="true"
    on.mount={await keep_painted(element, () => snapshots.paint_duck(element, temper))}
  ></canvas>
}

pub view WeedPicture() {
  <canvas
    class="find"
    width="108"
    height="108"
    role="img"
    aria-label="A weed"
    on.mount={await keep_painted(element, () => snapshots.paint_weed(element))}
  ></canvas>
}

pub view SnailPicture() {
  <canvas
    class="find"
    width="108"
    height="108"
    role="img"
    aria-label="A snail"
    on.mount={await keep_painted(element, () => snapshots.paint_snail(element))}
  ></canvas>
}

pub view Stars(count: Int) {
  <span class="stars" role="img" aria-label="{count} of 3 stars">
    for star in 1..=3 {
      if star <= count { <span class="earned">"★"</span> } else { <span>"☆"</span> }
    }
  </span>
}
