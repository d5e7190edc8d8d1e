// Parking for a Starship: a puzzle about clearing a pretzel-shaped space in a mall's parking lot.
import ./panel { Briefing, Helm }
import ./stage { Stage }

view Page() {
  <main class="dark">
    <header>
      <h1><small>"Parking for a "</small>"Starship"</h1>
    </header>
    <Briefing/>
    <Stage/>
    <Helm/>
  </main>
}
