// Works out hints.
import ../rules/lot { Lot }
import ../rules/tug { tugged }
import ./generator { Puzzle }
import ./solver { Solution }

// Finds a way to land from `lot`, and returns it as a puzzle that starts there. Pass that back as
// `last_hint`, so that a run of hints keeps to one plan and can't go round in circles.
pub fn plan_from(lot: Lot, puzzle: Puzzle, last_hint: Puzzle) -> Puzzle? {
  known = rest_of(puzzle, lot) else rest_of(last_hint, lot)
  solution = try (known else solver.solve(puzzle.ship, lot, breadth: 12, max_tugs: 8))
  Puzzle { ship: puzzle.ship, lot, solution }
}

// What's left of a puzzle's solution, if that passes through `lot`.
fn rest_of(puzzle: Puzzle, lot: Lot) -> Solution? {
  var reached = copy puzzle.lot, rest = copy puzzle.solution
  while reached != lot {
    if rest.moves.is_empty() { return none }
    move = rest.moves.remove(0)
    reached = tugged(reached, puzzle.ship.hull_at(move.spot), move.direction)
  }

  rest
}
