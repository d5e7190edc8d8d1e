// A slow check that a par isn't padded, for the tests of each source of lots.
import ../rules/landing
import ../rules/tug { tugged }
import ./puzzle { Puzzle }

// Plays every choice of the solution's tugs, and expects room to land just when none is left out.
pub fn expect_every_tug_needed(puzzle: Puzzle) {
  moves = puzzle.solution.moves
  choices = 1 << moves.size
  for choice in 0..choices {
    var lot = copy puzzle.lot
    for i, move in moves {
      if (choice >> i) & 1 == 1 {
        lot = tugged(lot, puzzle.ship.hull_at(move.spot), move.direction)
      }
    }

    spots = lot.ground.squares()
    has_room = spots.any(spot => landing.judge(lot, puzzle.ship.hull_at(spot)) is :clear)
    expect has_room == (choice == choices - 1)
  }
}
