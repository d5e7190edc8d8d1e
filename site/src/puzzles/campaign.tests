import ../rules/landing
import ./solver

test "every lot can be solved in par, needs a tug, and starts with nobody boxed in" {
  puzzle = levels[each(0..levels.size)].puzzle
  expect puzzle.solution.works(puzzle.ship, puzzle.lot)
  expect solver.solve(puzzle.ship, puzzle.lot, breadth: 1, max_tugs: 0) is none
  expect landing.boxed_in(puzzle.lot, []).is_empty()
}

test "par earns three stars, and up to three more tugs earn two" {
  level = levels[1]
  expect level.par() == 2
  expect [1, 2, 3, 5, 6, 99].map(tugs => level.stars_for(tugs)) == [3, 3, 2, 2, 1, 1]
}
