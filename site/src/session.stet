// The lot that's being played, and what the player can do to it.
import ./picture/motion { Jolt, Motion }
import ./puzzles/campaign { levels }
import ./puzzles/level { Level }
import ./rules/game { Game }
import ./rules/grid { Direction, Square }
import ./wording

pub var level: Level = levels[0]
pub var game = Game(@level.puzzle.ship, @level.puzzle.lot)
pub var animation = Motion(@game)

// A reply to the player's last action, which stands in for the usual status until their next.
var remark: Text? = none

pub live verdict = @game.verdict()
pub live caught = @game.caught()
pub live status = @remark else wording.describe(@verdict, @caught.size)

pub fn animate(seconds: F64) { @animation.follow(@game, seconds) }

pub fn fly_to(spot: Square) {
  if spot == @game.now.spot { return }
  @remark = none
  @game.hover(spot)
}

pub fn pull(direction: Direction) {
  (before, held) = (copy @game.now.lot.cars, copy @caught)
  @remark = if @game.tug(direction) { none } else { wording.nothing_moved(held.size) }
  stuck = held.filter(i => @game.now.lot.cars[i] == before[i])
  @animation.jolt = Jolt { direction, stuck }
}

pub fn land() {
  @remark = if @game.land() {
    none
  } else {
    "Can't land. {wording.describe(@verdict, @caught.size)}"
  }
}

pub fn undo() {
  @remark = none
  @game.undo()
}

pub fn restart() {
  @remark = none
  @game = Game(@level.puzzle.ship, @level.puzzle.lot)
}
