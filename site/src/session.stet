// The lot that's being played, and what the player can do to it.
import ./picture/motion { Jolt, Motion }
import ./progress
import ./puzzles/campaign { levels }
import ./puzzles/level { Level }
import ./rules/game { Game }
import ./rules/grid { Direction, Square }
import ./wording

// The lot's place in the campaign, from 0.
pub var number = progress.first_unfinished()
pub var level: Level = levels[progress.first_unfinished()]
pub var game = Game(@level.puzzle.ship, @level.puzzle.lot)
pub var animation = Motion(@game)

// A reply to the player's last action, which stands in for the usual status until their next.
var remark: Text? = none

pub live next_number = if @number + 1 < levels.size { some(@number + 1) } else { none }
pub live verdict = @game.verdict()
pub live caught = @game.caught()
pub live status = @remark else wording.describe(@verdict, @caught.size)

pub fn open_lot(place: Int) {
  @number = place
  @level = levels[place]
  restart()
  @animation = Motion(@game)
}

pub fn animate(seconds: F64) { @animation.follow(@game, seconds) }

pub fn fly_to(spot: Square) {
  if spot == @game.now.spot { return }
  @remark = none
  @game.hover(spot)
}

pub fn pull(direction: Direction) {
  (before, held) = (copy @game.now.lot.cars, copy @caught)
  @remark = if @game.tug(direction) { none } else { wording.nothing_moved(held.size) }
  stuck = held.filter(i => @game.now.lot.cars[i] == before[i])
  @animation.jolt = Jolt { direction, stuck }
}

pub fn land() {
  if @game.land() {
    progress.record(@level.title, @game.now.tugs)
  } else {
    @remark = "Can't land. {wording.describe(@verdict, @caught.size)}"
  }
}

pub fn undo() {
  @remark = none
  @game.undo()
}

pub fn restart() {
  @remark = none
  @game = Game(@level.puzzle.ship, @level.puzzle.lot)
}
