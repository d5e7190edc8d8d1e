// What the page says in reply to the player, and the hints that it gives on the open lot.
import ./background
import ./open_lot
import ./puzzles/navigator
import ./puzzles/puzzle { Puzzle }
import ./rules/grid { Direction }
import ./wording

// A reply to the player's last action, which stands in for the usual status until their next.
pub var remark: Text? = none

// The tug that a hint is pointing at, and the plan that the latest hint came from.
pub var hinted_tug: Direction? = none
var last_hint: Puzzle? = none

pub fn say(remark: Str) { @remark = remark }

// Whatever the player does, anything that was said or is still being worked out is now stale.
pub fn drop() {
  give_hint.stop()
  @remark = none
  @hinted_tug = none
}

// A plan outlasts the player's moves, but not the opening of a lot.
pub fn forget_plan() { @last_hint = none }

// Flies the ship to where its next step should be made, and leaves that step to the player.
pub action give_hint() {
  skip if running

  @remark = "Our navigator is thinking…"
  (lot, puzzle) = (copy open_lot.game.now.lot, copy open_lot.level.puzzle)
  last = @last_hint else puzzle
  max_effort = open_lot.level.max_hint_effort()
  found = await background.run(() => navigator.plan_from(lot, puzzle, last, max_effort))
  answer = found else {
    @remark = "Our navigator couldn't be reached. Try again when you're online."
    return
  }

  hint = answer else {
    @remark = wording.no_way(navigator.undos_needed(open_lot.game, puzzle, last))
    return
  }

  next = hint.solution.moves.first()
  _ = open_lot.make(:fly_to(next?.spot else hint.solution.landing_spot))
  @hinted_tug = next?.direction
  @remark = next.map(move => "Hint: tug {move.direction.name} from here.")
  @last_hint = hint
}
