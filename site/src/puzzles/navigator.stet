// Works out hints.
import ../rules/lot { Lot }
import ../rules/tug { tugged }
import ./generator { Puzzle }
import ./solver { Solution }

// Finds a way to land from `lot`, and returns it as a puzzle that starts there. Pass that back as
// `last_hint`, so that a run of hints keeps to one plan and can't go round in circles.
pub fn plan_from(lot: Lot, puzzle: Puzzle, last_hint: Puzzle) -> Puzzle? {
  known = rest_of(puzzle, lot) else rest_of(last_hint, lot)
  solution = try (known else solver.solve(puzzle.ship, lot, breadth: 12, max_tugs: 8))
  Puzzle { ship: puzzle.ship, lot, solution }
}

// What's left of a puzzle's solution, if that passes through `lot`. A generated solution may pass
// through it twice, and going on from the first time would only lead back here.
fn rest_of(puzzle: Puzzle, lot: Lot) -> Solution? {
  done = try lots_along(puzzle).find_last_where(reached => reached == lot)
  Solution { moves: puzzle.solution.moves[done..], landing_spot: puzzle.solution.landing_spot }
}

// A puzzle's lot as it starts, and after each move of its solution.
fn lots_along(puzzle: Puzzle) -> List<Lot> {
  var lots: List<Lot> = [puzzle.lot]
  for i, move in puzzle.solution.moves {
    lots.push(tugged(lots[i], puzzle.ship.hull_at(move.spot), move.direction))
  }

  lots
}
