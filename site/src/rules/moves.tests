import ../puzzles/solver { solve }
import ./samples { lot_of }

// The other tests, and the generator, trust `works` to refuse a bad solution.
test "a solution doesn't work if it's a tug short, or lands in the wrong place" {
  lot = lot_of("...a. .*... ..... .*... ----^")
  found = solve(:nibbler, lot, 5, 5) else panic("this lot can be solved")
  expect not Solution { ..found, moves: found.moves[..each(0..3)] }.works(:nibbler, lot)
  expect not Solution { ..found, landing_spot: Square(1, 0) }.works(:nibbler, lot)
}

test "a solution doesn't work if it boxes a car in" {
  lot = lot_of("..... .a... ..... ..... ^----")
  expect not Solution { moves: [], landing_spot: Square(0, 0) }.works(:nibbler, lot)
}
