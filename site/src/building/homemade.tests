import ../puzzles/campaign { levels }
import ../puzzles/level { parse_solution }
import ./sample_layouts { layout_of, tiny_rows }

fn tiny(name: Str = "Tiny", steps: Str = "1 1 up, 1 1 land") -> Homemade {
  Homemade(name, layout_of(tiny_rows), parse_solution(steps))
}

test "a landing sets par, even if it wastes tugs, up to 50" {
  expect tiny().level().par() == 1
  dawdle = "1 1 up, 1 0 down, ".repeat(24)
  expect tiny(steps: "{dawdle}1 1 up, 1 0 left, 1 1 land").level().par() == 50
  expect tiny(steps: "{dawdle}1 1 up, 1 0 down, 1 1 up, 1 1 land") fails Flaw.no_landing
}

test "a solution is refused unless it can be flown, each tug counts, and it lands" {
  huge = Int.max_value()
  steps = each(
    "",
    "1 1 land",
    "1 1 down, 1 1 land",
    "1 1 down, 1 1 up, 1 1 land",
    "1 1 up, 2 1 land",
    "{huge} 1 up, 1 1 land",
    "1 1 up, 1 -{huge} land",
  )
  expect tiny(steps: steps) fails Flaw.no_landing
}

test "room to land is found, wherever it is" {
  rows = each(
    "....... ..a.... ....... ....... ....... ---^---",
    "******* ******* ***.*.. **.*.*. ***...* ^------",
    "*.*..** .*.*.** *...*** ******* ******* ^------",
  )
  expect Homemade(
    "Roomy",
    layout_of(rows),
    parse_solution("1 1 up, 1 1 land"),
  ) fails Flaw.room_to_land
}

test "each of the fifteen could be saved, though lot 3 has a place that's clear of cars" {
  puzzle = levels[each(0..15)].puzzle
  layout = Layout(puzzle.ship, puzzle.lot.ground, puzzle.lot.cars)
  expect Homemade("Copy", layout, puzzle.solution).solution == puzzle.solution
}

test "a name has 1 to 30 characters, as a reader counts them" {
  letter = each("x", "駐", "e\u{308}", "कि", "👨\u{200d}👩\u{200d}👧")
  expect tiny(name: " {letter} ").name == letter
  expect tiny(name: letter.repeat(30)).name == letter.repeat(30)
  expect tiny(name: letter.repeat(31)) fails Flaw.bad_name
  for name in ["", " \u{3000}", "two\nlines"] { expect tiny(name: name) fails Flaw.bad_name }
}
