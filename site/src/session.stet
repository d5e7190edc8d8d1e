// The lot that's being played, and what the player can do to it.
import locale
import time { Date }
import widgets/toasts
import ./background
import ./building/homemade { Homemade }
import ./drafting
import ./my_lots
import ./open_lot
import ./picture/motion { Jolt, Motion }
import ./progress
import ./puzzles/daily
import ./puzzles/level { Level }
import ./puzzles/navigator
import ./puzzles/puzzle { Puzzle }
import ./rules/game { Game }
import ./rules/grid { Direction, Square }
import ./rules/maneuver { Maneuver }
import ./saves
import ./sounds
import ./test_flight
import ./wording

// The game that's on the screen.
pub live game = test_flight.flight?.game else open_lot.game
pub var animation = Motion(@game)

// While the page is `reopening`, it waits to open on the Daily Special, whose lot can take seconds
// to bake, and no game is shown or played. A test flight is a part of the `workshop`.
type Screen = reopening | playing | workshop

var screen: Screen = if was_left_on(daily.title_for(local_today())) { :reopening } else { :playing }

pub live is_reopening = @screen is :reopening
pub live is_building = @screen is :workshop and not test_flight.is_on

// A reply to the player's last action, which stands in for the usual status until their next.
var remark: Text? = none

// The tug that a hint is pointing at, and the plan that the latest hint came from.
pub var hinted_tug: Direction? = none
var last_hint: Puzzle? = none

pub live verdict = @game.verdict()
pub live caught = @game.caught()
pub live status = @remark else wording.describe(@verdict, @caught.size)

pub fn local_today() -> Date {
  locale.local_date(Clock.now()) else panic("the clock is outside the calendar")
}

fn was_left_on(id: Str) -> Bool { saves.last_open() == id and saves.tugs_kept(id) > 0 }

task reopen_daily {
  run while @is_reopening

  today = local_today()
  match await background.run(() => daily.level_for(today)) {
    none => @remark = wording.daily_not_loaded
    some(baked) => if saves.resume(baked) is not none { open_level(baked) }
  }

  @screen = :playing
}

fn turn_to(screen: Screen) {
  @screen = screen
  if test_flight.is_on {
    test_flight.end()
    show_afresh()
  }
}

pub fn open_level(chosen: Level) {
  turn_to(:playing)
  if open_lot.choose(chosen) {
    @last_hint = none
    show_afresh()
  }
}

pub fn enter_workshop() {
  drafting.settle()
  drop_advice()
  turn_to(:workshop)
}

pub fn leave_workshop() { turn_to(:playing) }

pub fn begin_test_flight() {
  test_flight.begin()
  show_afresh()
}

// This has to follow any change of lot, so that the picture has the right cars. The ship flies in.
fn show_afresh() {
  drop_advice()
  @animation = Motion(@game)
}

// A refusal is shown in the workshop, where it can be put right.
pub fn save_draft() {
  enter_workshop()
  if drafting.finish() is some(lot) { add_and_open(lot) }
}

pub fn add_and_open(lot: Homemade) {
  entry = my_lots.add(lot)
  open_level(entry.lot.level())
  if not entry.is_stored {
    toasts.show(wording.lot_not_stored, kind: :warning, duration: 15s)
  }
}

// Its best score stays, for the day that it's added again.
pub fn delete(lot: Homemade) {
  id = lot.layout.id()
  my_lots.remove(id)
  saves.drop_game(id)
  if open_lot.level.id == id { open_level(progress.first_without_landing()) }
}

pub fn animate(seconds: F64) {
  if Window.matches_media("(prefers-reduced-motion: reduce)") {
    @animation = motion.at_rest(@game)
  } else {
    @animation.follow(@game, seconds)
  }
}

fn make(maneuver: Maneuver) -> Bool {
  if test_flight.is_on { test_flight.make(maneuver) } else { open_lot.make(maneuver) }
}

pub fn fly_to(spot: Square) {
  if not make(:fly_to(spot)) { return }
  drop_advice()
  sounds.play(:glide)
}

pub fn pull(direction: Direction) {
  drop_advice()
  (before, held) = (copy @game.now.lot.cars, copy @caught)
  if make(:tug(direction)) {
    sounds.play(:tug)
  } else {
    @remark = wording.nothing_moved(held.size)
    sounds.play(:thud)
  }

  stuck = held.filter(i => @game.now.lot.cars[i] == before[i])
  @animation.jolt = Jolt { direction, stuck }
}

pub fn land() {
  drop_advice()
  has_landed = if test_flight.is_on { test_flight.land() } else { open_lot.land() }
  if has_landed {
    sounds.play(:fanfare)
  } else {
    @remark = "Can't land. {wording.describe(@verdict, @caught.size)}"
    sounds.play(if @verdict is :boxes_in(_) | :on_cars(_) { :honk } else { :thud })
  }
}

pub fn undo() {
  drop_advice()
  _ = make(:undo)
}

pub fn restart() {
  drop_advice()
  before = (@game.ship, copy @game.lot_after(0))
  if test_flight.is_on { test_flight.begin() } else { open_lot.restart() }

  // The cars glide back to where they began, unless this is another lot.
  if (@game.ship, copy @game.lot_after(0)) != before { show_afresh() }
}

// Flies the ship to where its next step should be made, and leaves that step to the player.
pub action give_hint() {
  skip if running

  @remark = "Our navigator is thinking…"
  (lot, puzzle, last) =
    (copy @game.now.lot, copy open_lot.level.puzzle, @last_hint else open_lot.level.puzzle)
  max_effort = open_lot.level.max_hint_effort()
  found = await background.run(() => navigator.plan_from(lot, puzzle, last, max_effort))
  answer = found else {
    @remark = "Our navigator couldn't be reached. Try again when you're online."
    return
  }

  hint = answer else {
    @remark = wording.no_way(navigator.undos_needed(@game, puzzle, last))
    return
  }

  next = hint.solution.moves.first()
  spot = next?.spot else hint.solution.landing_spot
  _ = open_lot.make(:fly_to(spot))
  @hinted_tug = next?.direction
  @remark = next.map(move => "Hint: tug {move.direction.name} from here.")
  @last_hint = hint
}

// Whatever the player does, anything that was said or is still being worked out is now stale.
fn drop_advice() {
  give_hint.stop()
  @remark = none
  @hinted_tug = none
}
