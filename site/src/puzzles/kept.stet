// An unfinished game, as it's kept between visits. It comes back by being played again from the
// lot's start, so nothing that's stored can put a car where the rules wouldn't.
import json { Json }
import ../rules/game { Game }
import ../rules/grid { Square }
import ../rules/moves { Move, moves_of, replay }
import ../rules/plan
import ./puzzle { Puzzle }

// `rows` is the plan of the lot as it was left. The game fits a lot if its moves still lead there.
pub data Kept { moves: List<Move>, spot: Square, undos: Int, rows: Text }
pub Kept is Json { is_saved = true }

pub fn Kept.of(game: Game) -> Kept? {
  claim (result is not none) == (game.now.tugs > 0 and not game.has_landed)

  if not game.is_unfinished() { return none }
  Kept {
    moves: moves_of(game),
    spot: game.now.spot,
    undos: game.undos,
    rows: plan.write(game.now.lot),
  }
}

// Gives none if the game doesn't fit the puzzle.
pub fn Kept.resume(self, puzzle: Puzzle) -> Game? {
  // Game's own claims say that the rules lead on from its start, in just the tugs that it counts.
  claim if result is some(game) {
    game.ship == puzzle.ship
      and game.lot_after(0) == puzzle.lot
      and not game.has_landed
      and game.now.tugs == @moves.size
      and game.now.spot == @spot
      and game.undos == @undos
  }

  var game = try replay(puzzle.ship, puzzle.lot, @moves, @spot)
  if plan.write(game.now.lot) != @rows { return none }
  if not game.is_unfinished() or not (0 <= @undos <= game.undos) { return none }
  game.limit_undos(@undos)
  game
}
