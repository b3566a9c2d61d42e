// Small pictures that sit among the page's words.
import browser
import ./art/snapshots { Subject }
import ./graphics { canvas_watch }

// One that has no label is only an ornament, which a screen reader passes over.
pub view Picture(subject: Subject, label: Text? = none) {
  live surface = canvas_watch()

  task paint {
    run while @surface.canvas is some(canvas)

    // Another tab can change a terrace's crop while its picture is showing.
    restart on subject, @surface.restorations

    snapshots.paint(canvas, subject)
  }

  (width, height) = subject.size()

  <canvas
    class.duck={subject is :duck(_)}
    class.find={subject is :weed | :snail}
    width={width}
    height={height}
    role={if label is none { none } else { "img" }}
    aria-label={label}
    aria-hidden={if label is none { true } else { none }}
    on.mount={@surface.watch(element)}
  ></canvas>
}

pub view Stars(count: Int) {
  <span class="stars" role="img" aria-label="{count} of 3 stars">
    for star in 1..=3 {
      if star <= count { <span class="earned">"★"</span> } else { <span>"☆"</span> }
    }
  </span>
}
