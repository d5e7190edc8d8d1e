import ../rules/samples { lot_of }

test "a lot with room already needs no tugs" {
  found = solve(:nibbler, lot_of("..... ..... ..... .a... ^----"), 5, 5)
  expect found == Solution { moves: [], landing_spot: Square(0, 0) }
}

test "a car that has three squares to go takes three tugs" {
  lot = lot_of("...a. .*... ..... .*... ----^")
  found = solve(:nibbler, lot, 5, 5) else panic("this lot can be solved")
  expect found.moves.size == 3 and found.works(:nibbler, lot)
  expect solve(:nibbler, lot, 5, 2) is none
}

test "a search that has too little effort gives up, and one with enough finds the usual way" {
  lot = lot_of("...a. .*... ..... .*... ----^")
  full = solve(:nibbler, lot, 5, 5)
  answers = List.filled_by(200, most => solve(:nibbler, lot, 5, 5, max_effort: most))
  enough = answers.find(full) else panic("200 is enough for one car")
  expect full is not none and enough > 0
  expect answers[..enough].all(it => it is none) and answers[enough..].all(it => it == full)
}

test "there's no solution if the ship fits nowhere" {
  expect solve(:nibbler, lot_of("..... ..*.. ....a ^----"), 5, 5) is none
}
