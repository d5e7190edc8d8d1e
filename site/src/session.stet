// Which screen is shown, and the steps that lead to another screen or another lot.
import widgets/toasts
import ./advice
import ./bakery
import ./building/homemade { Homemade }
import ./drafting
import ./my_lots
import ./open_lot
import ./piloting
import ./progress
import ./puzzles/daily
import ./puzzles/level { Level }
import ./saves
import ./test_flight
import ./wording

// While the page is `reopening`, it waits to open on the Daily Special, whose lot can take seconds
// to bake, and no game is shown or played. A test flight is a part of the `workshop`.
type Screen = reopening | playing | workshop

var screen: Screen = if was_left_on(daily.id_for(bakery.today())) { :reopening } else { :playing }

pub live is_reopening = @screen is :reopening
pub live is_building = @screen is :workshop and not test_flight.is_on

fn was_left_on(id: Str) -> Bool { saves.last_open() == id and saves.tugs_kept(id) > 0 }

task reopen_daily {
  run while @is_reopening

  match await bakery.bake(bakery.today()) {
    none => advice.say(wording.daily_not_loaded)
    some(baked) => if saves.resume(baked) is not none { open_level(baked) }
  }

  @screen = :playing
}

fn turn_to(screen: Screen) {
  @screen = screen
  if test_flight.is_on {
    test_flight.end()
    piloting.show_afresh()
  }
}

pub fn open_level(chosen: Level) {
  turn_to(:playing)
  if open_lot.choose(chosen) {
    advice.forget_plan()
    piloting.show_afresh()
  }
}

pub fn enter_workshop() {
  drafting.settle()
  advice.drop()
  turn_to(:workshop)
}

pub fn leave_workshop() { turn_to(:playing) }

pub fn begin_test_flight() {
  test_flight.begin()
  piloting.show_afresh()
}

// A refusal is shown in the workshop, where it can be put right.
pub fn save_draft() {
  enter_workshop()
  if drafting.finish() is some(lot) { add_and_open(lot) }
}

pub fn add_and_open(lot: Homemade) {
  entry = my_lots.add(lot)
  open_level(entry.level)
  if not entry.is_stored {
    toasts.show(wording.lot_not_stored, kind: :warning, duration: 15s)
  }
}

// Its best score stays, for the day that it's added again.
pub fn delete(lot: Homemade) {
  id = lot.layout.id()
  my_lots.remove(id)
  saves.drop_game(id)
  if open_lot.level.id == id { open_level(progress.first_without_landing()) }
}
