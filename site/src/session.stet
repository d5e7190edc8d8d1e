// The lot that's being played, and what the player can do to it.
import ./puzzles/campaign { levels }
import ./rules/game { Game }

pub var game = Game(levels[0].puzzle.ship, levels[0].puzzle.lot)
