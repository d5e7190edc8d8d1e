// The game that's on the screen, and the controls, with their sounds and motion. It's the test
// flight's game while there is one, and otherwise the open lot's.
import ./advice
import ./open_lot
import ./picture/motion { Jolt, Motion }
import ./rules/grid { Direction, Square }
import ./rules/maneuver { Maneuver }
import ./sounds
import ./test_flight
import ./wording

pub live game = test_flight.flight?.game else open_lot.game
pub var animation = Motion(@game)

pub live verdict = @game.verdict()
live caught = @game.caught()
pub live status = advice.remark else wording.describe(@verdict, @caught.size)

// This has to follow any change of lot, so that the picture has the right cars. The ship flies in.
pub fn show_afresh() {
  advice.drop()
  @animation = Motion(@game)
}

pub fn animate(seconds: F64) {
  if Window.matches_media("(prefers-reduced-motion: reduce)") {
    @animation = motion.at_rest(@game)
  } else {
    @animation.follow(@game, seconds)
  }
}

fn make(maneuver: Maneuver) -> Bool {
  if test_flight.is_on { test_flight.make(maneuver) } else { open_lot.make(maneuver) }
}

pub fn fly_to(spot: Square) {
  if not make(:fly_to(spot)) { return }
  advice.drop()
  sounds.play(:glide)
}

pub fn pull(direction: Direction) {
  advice.drop()
  (before, held) = (copy @game.now.lot.cars, copy @caught)
  if make(:tug(direction)) {
    sounds.play(:tug)
  } else {
    advice.say(wording.nothing_moved(held.size))
    sounds.play(:thud)
  }

  stuck = held.filter(i => @game.now.lot.cars[i] == before[i])
  @animation.jolt = Jolt { direction, stuck }
}

pub fn land() {
  advice.drop()
  has_landed = if test_flight.is_on { test_flight.land() } else { open_lot.land() }
  if has_landed {
    sounds.play(:fanfare)
  } else {
    advice.say("Can't land. {wording.describe(@verdict, @caught.size)}")
    sounds.play(if @verdict is :boxes_in(_) | :on_cars(_) { :honk } else { :thud })
  }
}

pub fn undo() {
  advice.drop()
  _ = make(:undo)
}

pub fn restart() {
  advice.drop()
  before = (@game.ship, copy @game.lot_after(0))
  if test_flight.is_on { test_flight.begin() } else { open_lot.restart() }

  // The cars glide back to where they began, unless this is another lot.
  if (@game.ship, copy @game.lot_after(0)) != before { show_afresh() }
}
