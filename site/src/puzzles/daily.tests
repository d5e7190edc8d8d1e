test "each ship's daily lot can be solved" {
  puzzle = level_for(Date { year: 2027, month: 1, day: each(1, 2, 3) }).puzzle
  expect puzzle.solution.works(puzzle.ship, puzzle.lot)
}
