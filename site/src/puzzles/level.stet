// A puzzle as the player meets it, with a name and a score to aim for.
import ./puzzle { Puzzle }

// Where a lot comes from. `place` counts from 0.
pub type Kind = campaign(place: Int) | daily | homemade

// Its best score and its game are stored under `id`, which is the title of a lot that comes with
// the game. `message` is what the ship's captain says about it.
pub data Level { kind: Kind, id: Text, title: Text, message: Text, puzzle: Puzzle }

// A full search of a player's lot can take a minute. This much takes up to about 2 seconds.
const max_effort_on_homemade = 750_000

// How hard a hint may search, or none if there's no limit.
pub fn Level.max_hint_effort(self) -> Int? {
  if @kind is :homemade { max_effort_on_homemade } else { none }
}

// Par is the shortest solution that we know of, so it may be possible to beat it.
pub fn Level.par(self) -> Int { @puzzle.solution.moves.size }

pub fn Level.stars_for(self, tugs: Int) -> Int {
  spec over_par = tugs - @puzzle.solution.moves.size
  claim 1 <= result <= 3
  claim (result == 3) == (over_par <= 0) and (result == 1) == (over_par > 3)

  if tugs <= @par() { 3 } else if tugs <= @par() + 3 { 2 } else { 1 }
}
