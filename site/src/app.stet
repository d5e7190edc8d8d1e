// Parking for a Starship: a puzzle about clearing a pretzel-shaped space in a mall's parking lot.
import icons { Icon }
import router
import widgets/dialog
import widgets/toasts
import ./background
import ./help { Help }
import ./keyboard
import ./links
import ./my_lots
import ./open_lot
import ./panel { Briefing, Helm }
import ./picker { Picker }
import ./piloting
import ./progress
import ./puzzles/campaign
import ./session
import ./sounds
import ./stage { Stage }
import ./workshop { Workshop }

with background.WorkerScript = background.LeftToBrowser {}
with links.CopyPermit = links.LeftToBrowser {}
with sounds.Speaker = sounds.WebAudio {}

// No lot is deleted unless the player has said yes.
claim before my_lots.remove(_) { dialog.confirm returned true }

// Only a landing records a score, so building, receiving and deleting a lot can't.
claim never uses progress.record except [piloting.land]

var is_picking = false
var is_reading_help = false

// A link that's pasted into an open tab changes only the fragment, and doesn't load the page again.
task follow_links {
  restart on router.fragment()

  if router.fragment().is_empty() { return }
  @is_picking = false
  @is_reading_help = false
  links.receive(router.fragment())
}

fn move_on() {
  next = campaign.after(open_lot.level)
  if next is some(level) { session.open_level(level) } else { @is_picking = true }
}

view Page() {
  <main class="dark" on.keydown={keyboard.press(event)}>
    <header>
      <h1><small>"Parking for a "</small>"Starship"</h1>
      <nav class="tools">
        <button on.click={@is_picking = true}><Icon name={icons.layout_grid}/>"Lots"</button>
        <button on.click={@is_reading_help = true}><Icon name={icons.book_open}/>"Help"</button>
        <button on.click={sounds.toggle()}>
          if sounds.is_on {
            <Icon name={icons.volume_2}/>"Mute"
          } else {
            <Icon name={icons.volume_x}/>"Unmute"
          }
        </button>
      </nav>
    </header>
    if session.is_reopening {
      <p class="baking" role="status">"Baking today's lot…"</p>
    } else if session.is_building {
      <Workshop/>
    } else {
      <Briefing/>
      <Stage/>
      <Helm on.next={move_on()}/>
    }
    if @is_picking { <Picker on.close={@is_picking = false}/> }
    if @is_reading_help { <Help on.close={@is_reading_help = false}/> }
    <dialog.ConfirmDialog/>
    <toasts.ToastList/>
  </main>
}
