// The part of Lots that lists My lots.
import browser
import icons { Icon }
import storage
import widgets/dialog
import widgets/toasts
import ./badges { Stars }
import ./building/homemade { Homemade }
import ./building/layout { id_prefix }
import ./links
import ./my_lots { Entry }
import ./open_lot
import ./progress
import ./session
import ./tugs_in { TugsIn }

pub view Shelf(on.open) {
  var entries = List<Entry>()
  live other_lots = storage.watch(id_prefix, on.outside_change: @entries = my_lots.newest_first())

  task list_lots { @entries = my_lots.newest_first() }

  action ask_to_delete(lot: Homemade) {
    skip if running

    detail = "Its unfinished game goes too. Your best comes back if you add it again."
    if await dialog.confirm(
      "Delete “{lot.name}”?",
      detail,
      accept: "Delete",
      is_destructive: true,
    ) {
      session.delete(lot)
      @entries = my_lots.newest_first()
    }
  }

  <h3>"My lots"</h3>
  if @entries.is_empty() {
    <p class="muted">"Lots that you build or are sent will be here."</p>
  }
  <ul class="my-lots" tabindex="-1">
    for entry in @entries key entry.level.id {
      <MyLot entry={entry} on.open={on.open()} on.delete={ask_to_delete(entry.lot)}/>
    }
  </ul>
}

view MyLot(entry: Entry, on.open, on.delete) {
  var uncopied: Text? = none

  action copy_link() {
    skip if running

    link = links.address_of(entry.lot)
    @uncopied = if await links.to_clipboard(link) { none } else { link }
    if @uncopied is none { toasts.show("Link copied.", kind: :success) }
  }

  <li>
    <button
      class="mine"
      class.current={open_lot.level.id == entry.level.id}
      autofocus={open_lot.level.id == entry.level.id}
      on.click={
        session.open_level(entry.level)
        on.open()
      }
    >
      <bdi>{entry.level.title}</bdi>
      if not entry.is_stored { <small class="warning">"This visit only"</small> }
      <TugsIn id={entry.level.id} level={entry.level}/>
      <Stars count={progress.best.stars(entry.level)}/>
    </button>
    <button on.click={copy_link()}><Icon name={icons.link}/>"Copy link"</button>
    <button on.click={on.delete()}><Icon name={icons.trash_2}/>"Delete"</button>
    if @uncopied is some(link) {
      <label>
        "This browser wouldn't copy it, so here's the link."
        <input readonly autofocus value={link} on.mount={element.select()}/>
      </label>
    }
  </li>
}
