// The lot that's being played, and what the player can do to it.
import locale
import time { Date }
import widgets/toasts
import ./background
import ./building/homemade { Homemade }
import ./drafting
import ./my_lots
import ./picture/motion { Jolt, Motion }
import ./progress
import ./puzzles/campaign { levels }
import ./puzzles/daily
import ./puzzles/level { Level }
import ./puzzles/navigator
import ./puzzles/puzzle { Puzzle }
import ./rules/game { Game }
import ./rules/grid { Direction, Square }
import ./saves
import ./sounds
import ./wording

pub var level: Level = opening_level()
pub var game = saves.resume(@level) else new_game(@level)
pub var animation = Motion(@game)

// Whether the page is waiting to open on the Daily Special, whose lot can take seconds to bake. No
// game is shown or played meanwhile.
pub var is_reopening = was_left_on(daily.title_for(local_today()))

// The lot stays open meanwhile. A test flight takes its game's place, so `testing` holds that game.
type Activity = playing | building | testing(Game)

var activity = Activity.playing
pub live is_building = @activity is :building
pub live is_testing = @activity is :testing(_)

// Whether another tab has changed the layout that this test flight began on.
pub live is_on_old_draft = @is_testing and not drafting.current.is_start_of(@game)

// A reply to the player's last action, which stands in for the usual status until their next.
var remark: Text? = none

// The tug that a hint is pointing at, and the plan that the latest hint came from.
pub var hinted_tug: Direction? = none
var last_hint: Puzzle? = none

pub live next_level = campaign.after(@level)
pub live verdict = @game.verdict()
pub live caught = @game.caught()
pub live status = @remark else wording.describe(@verdict, @caught.size)

fn opening_level() -> Level {
  if last_open_level() is some(last) and saves.resume(last) is not none { return last }
  progress.first_without_landing()
}

fn last_open_level() -> Level? {
  id = try saves.last_open()
  if levels.first_where(known => known.id == id) is some(known) { return known }
  my_lots.find(id)?.lot.level()
}

pub fn local_today() -> Date {
  locale.local_date(Clock.now()) else panic("the clock is outside the calendar")
}

fn was_left_on(id: Str) -> Bool { saves.last_open() == id and saves.tugs_kept(id) > 0 }

task reopen_daily {
  run while @is_reopening

  today = local_today()
  match await background.run(() => daily.level_for(today)) {
    none => @remark = wording.daily_not_loaded
    some(baked) => if saves.resume(baked) is not none { open_level(baked) }
  }

  @is_reopening = false
}

fn new_game(chosen: Level) -> Game { Game(chosen.puzzle.ship, chosen.puzzle.lot) }

// Choosing the lot that's being played goes back to it, so that its tugs aren't lost. Only if it
// has none does it take up a game that another tab has kept.
pub fn open_level(chosen: Level) {
  @is_reopening = false
  leave_workshop()
  saves.set_last_open(chosen.id)
  kept = saves.resume(chosen)
  if chosen == @level and not @game.has_landed and (@game.is_unfinished() or kept is none) {
    return
  }

  @level = chosen
  @last_hint = none
  show(kept else new_game(chosen))
}

pub fn enter_workshop() {
  drop_advice()
  turn_to(:building)
}

pub fn leave_workshop() { turn_to(:playing) }

fn turn_to(take next: Activity) {
  if replace(edit @activity, next) is :testing(waiting) { show(waiting) }
}

pub fn begin_test_flight() {
  if not @is_testing { @activity = :testing(@game) }
  show(Game(drafting.current.layout.ship, drafting.current.layout.lot))
}

fn show(take shown: Game) {
  drop_advice()
  @game = shown
  @animation = Motion(@game)
}

pub fn add_and_open(lot: Homemade) {
  entry = my_lots.add(lot)
  open_level(entry.lot.level())
  if not entry.is_stored {
    toasts.show(wording.lot_not_stored, kind: :warning, duration: 15s)
  }
}

// Its best score stays, for the day that it's added again.
pub fn delete(lot: Homemade) {
  id = lot.layout.id()
  my_lots.remove(id)
  saves.drop_game(id)
  if @level.id == id { open_level(progress.first_without_landing()) }
}

// The count that choosing a lot would bring back.
pub fn tugs_into(chosen: Level) -> Int {
  own = if @activity is :testing(waiting) { waiting } else { @game }
  if chosen == @level and own.is_unfinished() { return own.now.tugs }
  saves.resume(chosen)?.now.tugs else 0
}

// This is only for a change that begins, alters or ends an unfinished game. Saving at any other
// time could wipe what another tab has kept.
fn save() {
  if @is_testing { return }

  // Another tab may have deleted the lot, and its game mustn't come back.
  if @level.kind is :homemade and not my_lots.has(@level.id) { return }
  saves.update(@level.id, @game)
  saves.set_last_open(@level.id)
}

pub fn animate(seconds: F64) {
  if Window.matches_media("(prefers-reduced-motion: reduce)") {
    @animation = motion.at_rest(@game)
  } else {
    @animation.follow(@game, seconds)
  }
}

pub fn fly_to(spot: Square) {
  if not move_ship(spot) { return }
  drop_advice()
  sounds.play(:glide)
}

// Returns false if the ship stays where it is.
fn move_ship(spot: Square) -> Bool {
  before = @game.now.spot
  @game.hover(spot)
  if @game.now.spot == before { return false }
  if @game.is_unfinished() { save() }
  true
}

pub fn pull(direction: Direction) {
  drop_advice()
  (before, held) = (copy @game.now.lot.cars, copy @caught)
  if @game.tug(direction) {
    save()
    sounds.play(:tug)
  } else {
    @remark = wording.nothing_moved(held.size)
    sounds.play(:thud)
  }

  stuck = held.filter(i => @game.now.lot.cars[i] == before[i])
  @animation.jolt = Jolt { direction, stuck }
}

pub fn land() {
  drop_advice()
  if @game.land() {
    // Dropping the game first makes room for the score, if storage is nearly full.
    save()
    if @is_testing { drafting.record(@game) } else { progress.record(@level.id, @game.now.tugs) }
    sounds.play(:fanfare)
  } else {
    @remark = "Can't land. {wording.describe(@verdict, @caught.size)}"
    sounds.play(if @verdict is :boxes_in(_) | :on_cars(_) { :honk } else { :thud })
  }
}

pub fn undo() {
  drop_advice()
  if not @game.can_undo() { return }
  @game.undo()
  save()
}

pub fn restart() {
  if @is_on_old_draft { return begin_test_flight() }
  drop_advice()
  was_unfinished = @game.is_unfinished()
  @game = Game(@game.ship, @game.lot_after(0))
  if was_unfinished { save() }
}

// Flies the ship to where its next step should be made, and leaves that step to the player.
pub action give_hint() {
  skip if running

  if @is_testing { return }
  @remark = "Our navigator is thinking…"
  (lot, puzzle, last) = (copy @game.now.lot, copy @level.puzzle, @last_hint else @level.puzzle)
  max_effort = @level.max_hint_effort()
  found = await background.run(() => navigator.plan_from(lot, puzzle, last, max_effort))
  answer = found else {
    @remark = "Our navigator couldn't be reached. Try again when you're online."
    return
  }

  hint = answer else {
    @remark = wording.no_way(navigator.undos_needed(@game, puzzle, last))
    return
  }

  next = hint.solution.moves.first()
  _ = move_ship(next?.spot else hint.solution.landing_spot)
  @hinted_tug = next?.direction
  @remark = next.map(move => "Hint: tug {move.direction.name} from here.")
  @last_hint = hint
}

// Whatever the player does, anything that was said or is still being worked out is now stale.
fn drop_advice() {
  give_hint.stop()
  @remark = none
  @hinted_tug = none
}
