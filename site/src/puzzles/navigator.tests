import ../rules/grid { Square }
import ../rules/samples { lot_of }
import ./campaign { levels }

test "on the way to par, the hint is the rest of that solution" {
  puzzle = levels[14].puzzle
  first = puzzle.solution.moves[0]
  lot = tugged(puzzle.lot, puzzle.ship.hull_at(first.spot), first.direction)
  hint = plan_from(lot, puzzle, puzzle) else panic("there's a known way")
  expect hint.solution.moves == puzzle.solution.moves[1..]
}

test "after a wrong turn, the hint is a new solution" {
  puzzle = levels[0].puzzle
  lot = tugged(puzzle.lot, puzzle.ship.hull_at(Square(1, 1)), :left)
  hint = plan_from(lot, puzzle, puzzle) else panic("this can still be solved")
  expect hint.solution.works(puzzle.ship, lot)
}

test "a hopeless lot gets no hint" {
  expect plan_from(lot_of("a.. ^--"), levels[0].puzzle, levels[0].puzzle) is none
}
