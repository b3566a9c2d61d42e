// A game in which the player leads a flock of ducks through rice terraces.
import ./stage { Stage }

view Page() {
  <main>
    <Stage/>
  </main>
}
