import random
import ../puzzles/campaign { levels }
import ../puzzles/navigator { plan_from }
import ../rules/moves { parse_solution }
import ../rules/samples { random_car, tug_at_random }
import ./draft { Draft }
import ./sample_layouts { layout_of, longest_name, overlong_name, tiny_rows }
import ./written { Written, from_fragment }

fn tiny(name: Str = "Tiny", steps: Str = "1 1 up, 1 1 land") -> Homemade {
  Homemade(name, layout_of(tiny_rows), parse_solution(steps))
}

test "a landing sets par, even if it wastes tugs, up to 50" {
  expect tiny().level().par() == 1
  dawdle = "1 1 up, 1 0 down, ".repeat(24)
  expect tiny(steps: "{dawdle}1 1 up, 1 0 left, 1 1 land").level().par() == 50
  expect tiny(steps: "{dawdle}1 1 up, 1 0 down, 1 1 up, 1 1 land") fails Flaw.no_landing
}

test "a solution is refused unless it can be flown, each tug counts, and it lands" {
  huge = Int.max_value()
  steps = each(
    "",
    "1 1 land",
    "1 1 down, 1 1 land",
    "1 1 down, 1 1 up, 1 1 land",
    "1 1 up, 2 1 land",
    "{huge} 1 up, 1 1 land",
    "1 1 up, 1 -{huge} land",
  )
  expect tiny(steps: steps) fails Flaw.no_landing
}

test "room to land is found, wherever it is" {
  rows = each(
    "....... ..a.... ....... ....... ....... ---^---",
    "******* ******* ***.*.. **.*.*. ***...* ^------",
    "*.*..** .*.*.** *...*** ******* ******* ^------",
  )
  expect Homemade(
    "Roomy",
    layout_of(rows),
    parse_solution("1 1 up, 1 1 land"),
  ) fails Flaw.room_to_land
}

test "each of the fifteen could be saved, though lot 3 has a place that's clear of cars" {
  puzzle = levels[each(0..15)].puzzle
  layout = Layout(puzzle.ship, puzzle.lot.ground, puzzle.lot.cars)
  expect Homemade("Copy", layout, puzzle.solution).solution == puzzle.solution
}

test "a name has 1 to 30 characters, as a reader counts them" {
  letter = each("x", "駐", "e\u{308}", "कि", "👨\u{200d}👩\u{200d}👧")
  expect tiny(name: " {letter} ").name == letter
  expect tiny(name: letter.repeat(30)).name == letter.repeat(30)
  expect tiny(name: letter.repeat(31)) fails Flaw.bad_name
  for name in ["", " \u{3000}", "two\nlines"] { expect tiny(name: name) fails Flaw.bad_name }
}

test "a name has at most 2,000 bytes, apart from the spaces at its ends" {
  expect (longest_name.size, overlong_name.size) == (2000, 2001)
  expect tiny(name: " {longest_name}\u{3000}").name == longest_name
  expect tiny(name: overlong_name) fails Flaw.long_name
  expect tiny(name: "{longest_name}{"x".repeat(29)}") fails Flaw.long_name
  expect tiny(name: "{longest_name}{"x".repeat(30)}") fails Flaw.bad_name
}

// Parks cars at random on one of the Nibbler's five grounds, and tugs at random until there's room.
fn blunder_upon_a_lot(edit rng: random.Rng) -> Homemade? {
  Puzzle { ship, lot, solution } = levels[rng.below(5)].puzzle
  var layout = Layout(ship, lot.ground, [])
  for _ in 0..rng.between(1, 7) {
    car = random_car(Square(rng.below(7), rng.below(5)), edit rng)
    layout = layout.edited(:add_car(car)) catch _ { continue }
  }

  var game = Game(ship, layout.lot), draft = Draft()
  for _ in 0..100 {
    tug_at_random(edit game, edit rng)
    game.hover(solution.landing_spot)
    if game.land() { break }
  }

  draft.change("Blunder", layout, :whole_lot)
  draft.record(game)
  Homemade(draft.name, layout, draft.landing) catch flaw {
    expect flaw == :room_to_land or not game.has_landed or game.now.tugs > 50
    return none
  }
}

test "however wastefully a lot was landed, its link works, and hints land it within par" (
  seed: u32,
) {
  set_time_limit(300s)
  var rng = random.new(seed)
  var found: Homemade? = none
  while found is none { found = blunder_upon_a_lot(edit rng) }
  lot = found else panic("one was found")
  expect from_fragment(Written.of(lot).fragment()) == lot

  puzzle = lot.level().puzzle
  var game = Game(puzzle.ship, puzzle.lot), hint = copy puzzle
  for _ in 0..=lot.level().par() {
    hint = plan_from(game.now.lot, puzzle, hint, lot.level().max_hint_effort())
      else panic("the hints keep to the solution")
    move = hint.solution.moves.first() else break
    game.hover(move.spot)
    expect game.tug(move.direction)
  }

  game.hover(hint.solution.landing_spot)
  expect game.land() and game.now.tugs <= lot.level().par()
}
