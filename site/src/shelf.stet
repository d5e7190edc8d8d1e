// The part of Lots that lists My lots.
import browser
import icons { Icon }
import storage
import widgets/dialog
import widgets/toasts
import ./badges { Stars, TugsIn }
import ./building/homemade { Homemade }
import ./building/layout { id_prefix }
import ./links
import ./my_lots { Entry }
import ./open_lot
import ./progress
import ./puzzles/level { Level }
import ./saves
import ./session

data Row { entry: Entry, level: Level, tugs_in: Int }

fn read_rows() -> List<Row> {
  my_lots.newest_first().map(entry => {
    level = entry.lot.level()
    Row { entry, tugs_in: open_lot.tugs_into(level), level }
  })
}

pub view Shelf(on.open) {
  var rows = List<Row>()
  live other_lots = storage.watch(id_prefix, on.outside_change: @rows = read_rows())
  live other_games = storage.watch(saves.prefix, on.outside_change: @rows = read_rows())

  task list_lots { @rows = read_rows() }

  action ask_to_delete(lot: Homemade) {
    skip if running

    detail = "Its unfinished game goes too. Your best comes back if you add it again."
    if await dialog.confirm(
      "Delete “{lot.name}”?",
      detail,
      accept: "Delete",
      is_destructive: true,
    ) {
      session.delete(lot)
      @rows = read_rows()
    }
  }

  <h3>"My lots"</h3>
  if @rows.is_empty() {
    <p class="muted">"Lots that you build or are sent will be here."</p>
  }
  <ul class="my-lots" tabindex="-1">
    for row in @rows key row.level.id {
      <MyLot row={row} on.open={on.open()} on.delete={ask_to_delete(row.entry.lot)}/>
    }
  </ul>
}

view MyLot(row: Row, on.open, on.delete) {
  var uncopied: Text? = none

  action copy_link() {
    skip if running

    link = links.address_of(row.entry.lot)
    @uncopied = if await links.to_clipboard(link) { none } else { link }
    if @uncopied is none { toasts.show("Link copied.", kind: :success) }
  }

  <li>
    <button
      class="mine"
      class.current={open_lot.level.id == row.level.id}
      autofocus={open_lot.level.id == row.level.id}
      on.click={
        session.open_level(row.level)
        on.open()
      }
    >
      <bdi>{row.level.title}</bdi>
      if not row.entry.is_stored { <small class="warning">"This visit only"</small> }
      <TugsIn count={row.tugs_in}/>
      <Stars count={progress.best.stars(row.level)}/>
    </button>
    <button on.click={copy_link()}><Icon name={icons.link}/>"Copy link"</button>
    <button on.click={on.delete()}><Icon name={icons.trash_2}/>"Delete"</button>
    if @uncopied is some(link) {
      <label>
        "This browser wouldn't copy it, so here's the link."
        <input readonly autofocus value={link} on.mount={element.select()}/>
      </label>
    }
  </li>
}
