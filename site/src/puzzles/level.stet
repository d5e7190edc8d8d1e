// A puzzle as the player meets it, with a name and a score to aim for.
import ../rules/grid { Direction, Square }
import ../rules/plan
import ../rules/ship { Ship }
import ./generator { Puzzle }
import ./solver { Move, Solution }

// Its best score and its game are stored under `id`, which is the title of a lot that comes with
// the game. `message` is what the ship's captain says about it.
pub data Level { id: Text, title: Text, message: Text, puzzle: Puzzle }

// `steps` is a solution, such as "1 0 up, 2 0 land", where each step begins with the ship's spot.
pub fn Level.new(title: Str, message: Str, ship: Ship, rows: Str, steps: Str) -> Level {
  lot = plan.parse(rows) else panic("a level's plan is malformed")
  solution = parse_solution(steps) else panic("a level's solution is malformed")
  Level { id: title, title, message, puzzle: Puzzle { ship, lot, solution } }
}

pub fn parse_solution(steps: Str) -> Solution? {
  var moves = List<Move>()
  for step in steps.split(',') {
    [x, y, word] = step.trim().split(' ').list() else return none
    spot = Square(try x.to_int(), try y.to_int())
    if word == "land" { return Solution { moves, landing_spot: spot } }
    moves.push(Move { spot, direction: try Direction.from_name(word) })
  }

  none
}

pub fn write_solution(solution: Solution) -> Text {
  tugs = solution.moves.map(move => "{move.spot.x} {move.spot.y} {move.direction.name}, ")
  "{tugs.join("")}{solution.landing_spot.x} {solution.landing_spot.y} land"
}

// Par is the shortest solution that we know of, so it may be possible to beat it.
pub fn Level.par(self) -> Int { @puzzle.solution.moves.size }

pub fn Level.stars_for(self, tugs: Int) -> Int {
  spec over_par = tugs - @puzzle.solution.moves.size
  claim 1 <= result <= 3
  claim (result == 3) == (over_par <= 0) and (result == 1) == (over_par > 3)

  if tugs <= @par() { 3 } else if tugs <= @par() + 3 { 2 } else { 1 }
}
