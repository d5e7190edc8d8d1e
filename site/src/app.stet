// Parking for a Starship: a puzzle about clearing a pretzel-shaped space in a mall's parking lot.
import icons { Icon }
import ./panel { Briefing, Helm }
import ./picker { Picker }
import ./session
import ./stage { Stage }

var is_picking = false

fn move_on() {
  if session.next_number is some(next) { session.open_lot(next) } else { @is_picking = true }
}

view Page() {
  <main class="dark">
    <header>
      <h1><small>"Parking for a "</small>"Starship"</h1>
      <nav class="tools">
        <button on.click={@is_picking = true}><Icon name={icons.layout_grid}/>"Lots"</button>
      </nav>
    </header>
    <Briefing/>
    <Stage/>
    <Helm on.next={move_on()}/>
    if @is_picking { <Picker on.close={@is_picking = false}/> }
  </main>
}
