// Parking for a Starship: a puzzle about clearing a pretzel-shaped space in a mall's parking lot.
import ./stage { Stage }

view Page() {
  <main class="dark">
    <Stage/>
  </main>
}
