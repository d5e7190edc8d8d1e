// A puzzle as the player meets it, with a name and a score to aim for.
import ../rules/moves { parse_solution }
import ../rules/plan
import ../rules/ship { Ship }
import ./puzzle { Puzzle }

// Its best score and its game are stored under `id`, which is the title of a lot that comes with
// the game. `message` is what the ship's captain says about it.
pub data Level { id: Text, title: Text, message: Text, puzzle: Puzzle }

pub fn Level.new(title: Str, message: Str, ship: Ship, rows: Str, steps: Str) -> Level {
  lot = plan.parse(rows) else panic("a level's plan is malformed")
  solution = parse_solution(steps) else panic("a level's solution is malformed")
  Level { id: title, title, message, puzzle: Puzzle { ship, lot, solution } }
}

// Par is the shortest solution that we know of, so it may be possible to beat it.
pub fn Level.par(self) -> Int { @puzzle.solution.moves.size }

pub fn Level.stars_for(self, tugs: Int) -> Int {
  spec over_par = tugs - @puzzle.solution.moves.size
  claim 1 <= result <= 3
  claim (result == 3) == (over_par <= 0) and (result == 1) == (over_par > 3)

  if tugs <= @par() { 3 } else if tugs <= @par() + 3 { 2 } else { 1 }
}
