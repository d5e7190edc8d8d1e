// Works out hints.
import ../rules/game { Game }
import ../rules/lot { Lot }
import ../rules/moves { Move, Solution, leads_to }
import ../rules/ship { Ship }
import ../rules/tug { tugged }
import ./puzzle { Puzzle }
import ./solver

// Finds a way to land from `lot`, and returns it as a puzzle that starts there. Pass that back as
// `last_hint`, so that a run of hints keeps to one plan and can't go round in circles.
pub fn plan_from(lot: Lot, puzzle: Puzzle, last_hint: Puzzle, max_effort: Int? = none) -> Puzzle? {
  claim if result is some(hint) { identical(hint.lot, lot) and hint.ship == puzzle.ship }

  // If the plans that it's given end in a landing, so does the one that it gives.
  claim if result is some(hint)
      and last_hint.ship == puzzle.ship
      and is_solved(puzzle)
      and is_solved(last_hint) {
    is_solved(hint)
  }

  // Whoever restarts, or makes the undos that are needed, then gets a hint.
  claim if lot == puzzle.lot or is_on_a_plan(lot, puzzle, last_hint) { result is not none }

  // Off the puzzle's own solution, making the last hint's tug leads to less of that hint's plan.
  claim if last_hint.solution.moves.first() is some(move)
      and lot == tugged(last_hint.lot, last_hint.ship.hull_at(move.spot), move.direction)
      and not lots_along(puzzle).has(lot) {
    result is some(hint) and hint.solution.moves.size < last_hint.solution.moves.size
  }

  known = rest_of(puzzle, lot) else rest_of(last_hint, lot)
  solution = try (known
    else solver.solve(puzzle.ship, lot, breadth: 12, max_tugs: 8, max_effort: max_effort))
  Puzzle { ship: puzzle.ship, lot, solution }
}

// The fewest undos that put the cars back on the puzzle's solution or the last hint's plan. It's
// none if Undo can't go back that far.
pub fn undos_needed(game: Game, puzzle: Puzzle, last_hint: Puzzle) -> Int? {
  claim if result is some(undos) {
    0 <= undos <= game.undos
      and is_on_a_plan(game.lot_after(game.now.tugs - undos), puzzle, last_hint)
  }

  claim every undos in 0..=game.undos {
    if is_on_a_plan(game.lot_after(game.now.tugs - undos), puzzle, last_hint) {
      result is some(fewest) and fewest <= undos
    }
  }

  known = lots_along(puzzle) + lots_along(last_hint)
  for undos in 0..=game.undos {
    if known.has(game.lot_after(game.now.tugs - undos)) { return undos }
  }

  none
}

spec fn is_solved(puzzle: Puzzle) -> Bool {
  puzzle.solution.ends_in_landing(puzzle.ship, puzzle.lot)
}

spec fn is_on_a_plan(lot: Lot, puzzle: Puzzle, last_hint: Puzzle) -> Bool {
  lots_along(puzzle).has(lot) or lots_along(last_hint).has(lot)
}

// What's left of a puzzle's solution, if that passes through `lot`. If it does so twice, going on
// from the first time would only lead back here.
fn rest_of(puzzle: Puzzle, lot: Lot) -> Solution? {
  claim every done, reached in lots_along(puzzle) {
    if reached == lot {
      result is some(rest) and rest.moves.size <= puzzle.solution.moves.size - done
    }
  }

  claim if result is some(rest) and is_solved(puzzle) { rest.ends_in_landing(puzzle.ship, lot) }

  lots = lots_along(puzzle)
  done = try lots.find_last_where(reached => reached == lot)
  prove every end: Lot {
    if leads_to(puzzle.ship, puzzle.lot, puzzle.solution.moves, end) {
      leads_to(puzzle.ship, lot, puzzle.solution.moves[done..], end)
    }
  } by {
    the_rest_leads_there_too(puzzle.ship, lots, puzzle.solution.moves, done, end)
  }

  Solution { moves: puzzle.solution.moves[done..], landing_spot: puzzle.solution.landing_spot }
}

proof fn the_rest_leads_there_too(ship: Ship, lots: [Lot], moves: [Move], done: Int, end: Lot) {
  require 0 <= done <= moves.size < lots.size
  require every i, move in moves { move.turns(ship, lots[i], lots[i + 1]) }
  require leads_to(ship, lots[0], moves, end)
  claim end == lots[moves.size] and leads_to(ship, lots[done], moves[done..], end)

  if moves.size > 0 {
    spec last = moves.size - 1
    prove every before: Lot {
      if leads_to(ship, lots[0], moves[..last], before) {
        before == lots[last]
          and leads_to(ship, lots[min(done, last)], moves[..last][min(done, last)..], before)
      }
    } by {
      the_rest_leads_there_too(ship, lots, moves[..last], min(done, last), before)
    }
  }
}

// A puzzle's lot as it starts, and after each move of its solution.
fn lots_along(puzzle: Puzzle) -> List<Lot> {
  claim result.size == puzzle.solution.moves.size + 1 and result[0] == puzzle.lot
  claim every i, move in puzzle.solution.moves {
    result[i + 1] == tugged(result[i], puzzle.ship.hull_at(move.spot), move.direction)
  }

  claim every i, move in puzzle.solution.moves { move.turns(puzzle.ship, result[i], result[i + 1]) }

  var lots: List<Lot> = [puzzle.lot]
  for i, move in puzzle.solution.moves {
    lots.push(tugged(lots[i], puzzle.ship.hull_at(move.spot), move.direction))
  }

  lots
}

// Whoever makes a hint's tug gets another hint, with fewer tugs to go. The one exception is a tug
// that joins the puzzle's own solution, and the hints never leave that again.
pub proof fn hints_make_progress(
  lot: Lot,
  puzzle: Puzzle,
  last_hint: Puzzle,
  max_effort: Int?,
  hint: Puzzle,
  after: Lot,
  answer: Puzzle?,
) {
  require identical(plan_from(lot, puzzle, last_hint, max_effort), some(hint))
  require hint.solution.moves.first() is some(move)
    and identical(after, tugged(lot, puzzle.ship.hull_at(move.spot), move.direction))
  require identical(answer, plan_from(after, puzzle, hint, max_effort))

  spec was_on_par = lots_along(puzzle).has(lot)
  spec is_on_par = lots_along(puzzle).has(after)
  claim if was_on_par { is_on_par }
  claim answer is some(next)
    and (next.solution.moves.size < hint.solution.moves.size or (is_on_par and not was_on_par))
}
