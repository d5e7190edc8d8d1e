import ../rules/landing
import ./level { Kind }
import ./padding { expect_every_tug_needed }
import ./solver

test "every lot can be solved in par, needs a tug, and starts with nobody boxed in" {
  puzzle = levels[each(0..levels.size)].puzzle
  expect puzzle.solution.works(puzzle.ship, puzzle.lot)
  expect solver.solve(puzzle.ship, puzzle.lot, breadth: 1, max_tugs: 0) is none
  expect landing.boxed_in(puzzle.lot, []).is_empty()
}

test "par earns three stars, and up to three more tugs earn two" {
  level = levels[1]
  expect level.par() == 2
  expect [1, 2, 3, 5, 6, 99].map(tugs => level.stars_for(tugs)) == [3, 3, 2, 2, 1, 1]
}

// A title here is also the id that a score is saved under, so a new one would lose a lot's stars. A
// new par would change them.
test "every lot keeps its title and its par" {
  expect levels.map(level => "{level.title} {level.par()}") == [
    "First Contact 1", "Elbow Room 2", "Common Courtesy 1", "Anchors Aweigh 2", "Lunch Rush 3",
    "A Bigger Bite 2", "Food Court 3", "Matinee 3", "Double Coupons 4", "The Long Way Round 5",
    "Mother Is Coming 3", "Returns Desk 3", "Valet Service 4", "Late-Night Shopping 5",
    "Black Hole Friday 5",
  ]
}

test "no two lots share a title, and so a score" {
  expect Set.of(levels.map(level => level.title)).size == levels.size
}

test "every lot's par needs every one of its tugs" {
  expect_every_tug_needed(levels[each(0..levels.size)].puzzle)
}

test "each lot leads to the next, but the last and other kinds of lot lead nowhere" {
  expect levels.filter_map(after) == levels[1..]
  expect after(Level { ..levels[0], kind: each(Kind.daily, :homemade) }) is none
}
