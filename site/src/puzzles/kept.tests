import random
import ../rules/samples { lot_of, rows_of, tug_at_random }
import ./campaign { levels }

// Players have games stored like this. It's one tug into the second lot.
const stored =
  `{"moves":[{"spot":{"x":-1,"y":1},"direction":"left"}],"spot":{"x":3,"y":1},"undos":1,`
    + `"rows":".......\nb....a.\nb.*.*a.\n.......\nc.....d\n---^---"}`

fn sample() -> Kept {
  json.try_decode<Kept>(stored) else panic("the sample can be read")
}

test "a stored game comes back with its cars, its ship, its count and its undo" {
  var game = sample().resume(levels[1].puzzle) else panic("the sample fits")
  expect rows_of(game.now.lot) == "....... b....a. b.*.*a. ....... c.....d ---^---"
  expect game.now.spot == Square(3, 1) and game.now.tugs == 1
  game.undo()
  expect game.now.lot == levels[1].puzzle.lot and game.now.spot == Square(-1, 1)
}

test "a game is kept only between its first counted tug and its landing" {
  var game = Game(levels[0].puzzle.ship, levels[0].puzzle.lot)
  expect not game.tug(:down) and Kept.of(game) is none
  expect game.tug(:up) and Kept.of(game) is not none
  expect game.land() and Kept.of(game) is none
}

fn round_trip(game: Game, puzzle: Puzzle) -> Game? {
  (try json.try_decode<Kept>(json.encode(try Kept.of(game)))).resume(puzzle)
}

test "any unfinished game comes back just as it was left" (seed: u32) {
  var rng = random.new(seed)
  puzzle = levels[rng.below(levels.size)].puzzle
  var game = Game(puzzle.ship, puzzle.lot)
  for _ in 0..20 {
    if rng.chance(0.2) { game.undo() } else { tug_at_random(edit game, edit rng) }
    expect round_trip(game, puzzle) == if game.now.tugs > 0 { some(game) } else { none }
  }
}

test "a game that has outrun Undo comes back with just the undos that it had" {
  puzzle = levels[12].puzzle
  var game = Game(puzzle.ship, puzzle.lot), rng = random.new(1)
  while game.now.tugs < 1200 { tug_at_random(edit game, edit rng) }
  for _ in 0..each(0, 500, 1000) { game.undo() }
  expect round_trip(game, puzzle) == game
}

test "a game doesn't fit another lot, or its own once that has changed" {
  expect levels.count(level => sample().resume(level.puzzle) is not none) == 1
  changed = lot_of(
    each(
      "....... .b...a. .b*.*a. ....... c....d. ---^---",
      "....... .b...a. .b*..a. ....... c.....d ---^---",
      "....... .b...a. .b*.*a. ....... c.....d --^----",
    )
  )
  expect sample().resume(Puzzle { ..levels[1].puzzle, lot: changed }) is none
}

test "a game that the rules couldn't have led to doesn't fit" {
  good = sample()
  idle = Move { spot: Square(-4, -2), direction: :up }
  far = Square(Int.max_value(), Int.min_value())
  bad = each(
    Kept { ..good, moves: good.moves + [idle] },
    Kept { ..good, moves: [Move { spot: far, direction: :left }] },
    Kept { ..good, moves: [], undos: 0 },
    Kept { ..good, moves: [], undos: 0, rows: plan.write(levels[1].puzzle.lot) },
    Kept { ..good, spot: far },
    Kept { ..good, undos: 2 },
    Kept { ..good, undos: -1 },
  )
  expect bad.resume(levels[1].puzzle) is none
}
