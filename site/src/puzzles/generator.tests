const recipe = Recipe { ship: :nibbler, width: 7, height: 5, lampposts: 2, cars: 6, tugs: 3 }

test "a new puzzle follows its recipe, and its solution works" {
  Puzzle { ship, lot, solution } = generate(recipe, each(0..4))
  expect lot.cars.size == 6 and lot.ground.lampposts.size == 2
  expect landing.boxed_in(lot, []).is_empty()
  expect solution.moves.size >= 3 and solution.works(ship, lot)
}

test "the seed decides the puzzle" {
  expect generate(recipe, 1) == generate(recipe, 1)
  expect generate(recipe, 1) != generate(recipe, 2)
}
