import random
import time { Date }
import ../rules/grid { Direction, Square }
import ../rules/moves { parse_solution }
import ../rules/samples { lot_of, tug_at_random }
import ./campaign { levels }
import ./daily
import ./level { Kind, Level }

// Asks for a hint before every tug, as a player might, and returns the tugs that it took to land.
fn follow_hints(puzzle: Puzzle, start: Lot) -> Int {
  var lot = copy start, hint = copy puzzle, seen = Set.of([start.cars])
  loop {
    hint = plan_from(lot, puzzle, hint) else panic("the hints ran out")
    move = hint.solution.moves.first() else break
    lot = tugged(lot, puzzle.ship.hull_at(move.spot), move.direction)
    if not seen.add(lot.cars) { panic("the hints went round in a circle") }
  }

  expect hint.solution.works(puzzle.ship, lot)
  seen.size - 1
}

test "on the way to par, the hint is the rest of that solution" {
  puzzle = levels[14].puzzle
  first = puzzle.solution.moves[0]
  lot = tugged(puzzle.lot, puzzle.ship.hull_at(first.spot), first.direction)
  hint = plan_from(lot, puzzle, puzzle) else panic("there's a known way")
  expect hint.solution.moves == puzzle.solution.moves[1..]
}

test "after a wrong turn, the hint is a new solution" {
  puzzle = levels[0].puzzle
  lot = tugged(puzzle.lot, puzzle.ship.hull_at(Square(1, 1)), :left)
  hint = plan_from(lot, puzzle, puzzle) else panic("this can still be solved")
  expect hint.solution.works(puzzle.ship, lot)
}

test "a hopeless lot gets no hint" {
  expect plan_from(lot_of("a.. ^--"), levels[0].puzzle, levels[0].puzzle) is none
}

test "hints skip a detour that comes back to where it began" {
  solution =
    parse_solution("1 1 left, 0 1 right, 1 1 up, 1 1 land") else panic("the steps are malformed")
  puzzle = Puzzle { ..levels[0].puzzle, solution }
  expect puzzle.solution.works(puzzle.ship, puzzle.lot)
  expect follow_hints(puzzle, puzzle.lot) == 1
}

test "hints land a Daily Special right on par" {
  puzzle = daily.level_for(Date { year: 2027, month: 1, day: each(3, 19) }).puzzle
  expect follow_hints(puzzle, puzzle.lot) == puzzle.solution.moves.size
}

// A fresh search at every step would say "left" and "right" by turns for ever.
test "a run of hints keeps to its plan" {
  puzzle = levels[5].puzzle
  beam = puzzle.ship.hull_at(Square(1, 1))
  expect follow_hints(puzzle, tugged(tugged(puzzle.lot, beam, :right), beam, :up)) == 8
}

test "after any tug on any lot, a hint that's found leads to a landing" (seed: u32) {
  set_time_limit(300s)
  var rng = random.new(seed)
  puzzle = levels[rng.below(levels.size)].puzzle
  along = lots_along(puzzle)
  beam = puzzle.ship.hull_at(Square(rng.between(-4, 6), rng.between(-2, 4)))
  lot = tugged(along[rng.below(along.size)], beam, Direction.all[rng.below(4)])
  if along.has(lot) or plan_from(lot, puzzle, puzzle) is not none { _ = follow_hints(puzzle, lot) }
}

test "a player's copy of lot 6 gets the same new solution as lot 6 does" {
  set_time_limit(120s)
  puzzle = levels[5].puzzle
  beam = puzzle.ship.hull_at(Square(1, 1))
  lot = tugged(tugged(puzzle.lot, beam, :right), beam, :up)
  max_effort = Level { ..levels[5], kind: :homemade }.max_hint_effort()
  hint = plan_from(lot, puzzle, puzzle, max_effort)
  expect hint is not none and hint == plan_from(lot, puzzle, puzzle)
}

test "only a hint on a player's lot has a limit" {
  kinds: List<Kind> = [:campaign(5), :daily, :homemade]
  expect kinds.map(kind => Level { ..levels[5], kind }.max_hint_effort()) == [none, none, 750_000]
}

test "undos are counted to the last hint's plan, if that's nearer than the lot's solution" {
  puzzle = levels[5].puzzle
  var game = Game(puzzle.ship, puzzle.lot)
  expect game.tug(:right) and game.tug(:up)
  hint = plan_from(game.now.lot, puzzle, puzzle) else panic("this can still be solved")
  expect game.tug(:left)
  expect undos_needed(game, puzzle, hint) == 1 and undos_needed(game, puzzle, puzzle) == 3
}

test "a thousand undos may be asked for, but no more" {
  puzzle = levels[12].puzzle
  var game = Game(puzzle.ship, puzzle.lot), rng = random.new(1)
  expect game.tug(:up) and game.tug(:right) and game.tug(:up)
  while game.now.tugs < 1000 { tug_at_random(edit game, edit rng) }
  expect undos_needed(game, puzzle, puzzle) == 1000
  while game.now.tugs < 1001 { tug_at_random(edit game, edit rng) }
  expect undos_needed(game, puzzle, puzzle) is none
  game.undo()
  expect undos_needed(game, puzzle, puzzle) is none
}

test "after any tugs, undos and hints, doing as the hints say ends in a landing" (seed: u32) {
  set_time_limit(300s)
  var rng = random.new(seed)
  puzzle = levels[rng.below(levels.size)].puzzle
  var game = Game(puzzle.ship, puzzle.lot), last_hint = copy puzzle
  for _ in 0..rng.below(12) {
    match rng.below(10) {
      0 => last_hint = plan_from(game.now.lot, puzzle, last_hint) else continue
      1 => game.undo()
      else => tug_at_random(edit game, edit rng)
    }
  }

  var has_gone_back = false
  for _ in 0..20 {
    last_hint = plan_from(game.now.lot, puzzle, last_hint) else {
      expect not replace(edit has_gone_back, true)
      undos = undos_needed(game, puzzle, last_hint) else panic("Undo can reach the start")
      for _ in 0..undos { game.undo() }
      continue
    }

    move = last_hint.solution.moves.first() else break
    game.hover(move.spot)
    expect game.tug(move.direction)
  }

  game.hover(last_hint.solution.landing_spot)
  expect game.land()
}
