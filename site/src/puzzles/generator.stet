// Makes new lots by playing backward from a landing, so that each comes with a solution.
import random { Rng }
import ../rules/car { Car, Length }
import ../rules/grid { Direction, Square }
import ../rules/landing
import ../rules/lot { Ground, Lot }
import ../rules/moves { Move, Solution }
import ../rules/ship { Ship }
import ../rules/tug { is_caught, tugged }
import ./puzzle { Puzzle }
import ./solver

// `tugs` is the fewest that the puzzle's solution may have.
pub data Recipe { ship: Ship, width: Int, height: Int, lampposts: Size, cars: Int, tugs: Int }

// Most cars are two squares long.
const lengths: List<Length> = [1, 2, 2, 2, 2, 2, 2, 2, 3, 3]

// The same recipe and seed always give the same puzzle.
pub fn generate(recipe: Recipe, seed: Int) -> Puzzle {
  claim result.solution.works(result.ship, result.lot) and result.solution.moves.size >= recipe.tugs

  var rng = random.new(seed)
  loop {
    var puzzle = solved_puzzle(recipe, edit rng) else continue
    for _ in 0..recipe.tugs + 2 { scramble(edit puzzle, edit rng) }

    // Shoppers park anywhere, but they never box each other in.
    if not landing.boxed_in(puzzle.lot, []).is_empty() { continue }

    known = puzzle.solution.moves.size
    if solver.solve(puzzle.ship, puzzle.lot, 3, known - 1) is some(shorter) {
      puzzle.solution = shorter
    }

    // Many of a scramble's tugs clear nothing that matters, and par mustn't count those.
    puzzle.solution = solver.shortest_within(puzzle.solution.moves, puzzle.ship, puzzle.lot)
      else panic("a new lot's solution leaves room to land")
    if puzzle.solution.moves.size < recipe.tugs { continue }

    // No test can try every date, so this makes sure that nobody is set a lot with no solution.
    if not puzzle.solution.works(puzzle.ship, puzzle.lot) { panic("a new lot's solution is wrong") }
    return puzzle
  }
}

// Parks cars round a landing site. Returns none if it runs out of room.
fn solved_puzzle(recipe: Recipe, edit rng: Rng) -> Puzzle? {
  Recipe { ship, width, height, .. } = recipe
  landing_spot = Square(rng.between(0, width - ship.width), rng.between(0, height - ship.height))
  hull = ship.hull_at(landing_spot)
  var lot = Lot(random_ground(recipe, hull, edit rng))
  for _ in 0..recipe.cars * 30 {
    var fuller = copy lot
    if fuller.park(random_car(lot.ground, edit rng)) and landing.judge(fuller, hull) is :clear {
      lot = fuller
    }

    if lot.cars.size == recipe.cars {
      return Puzzle { ship, lot, solution: Solution { moves: [], landing_spot } }
    }
  }

  none
}

fn random_ground(recipe: Recipe, hull: [Square], edit rng: Rng) -> Ground {
  Recipe { width, height, .. } = recipe
  bare = Ground { width, height, lampposts: [], exit: Square(rng.below(width), height - 1) }
  places = bare.squares().filter(square => {
    0 < square.x < width - 1 and 0 < square.y < height - 1 and not hull.has(square)
  })

  Ground { ..bare, lampposts: rng.sample(places, recipe.lampposts) }
}

fn random_car(ground: Ground, edit rng: Rng) -> Car {
  first = Square(rng.below(ground.width), rng.below(ground.height))
  length = lengths[rng.below(lengths.size)]
  Car { first, length, is_vertical: length > 1 and rng.chance(0.55) }
}

// Tries some tugs that a single tug would undo, and makes the one that clutters the site most.
fn scramble(edit puzzle: Puzzle, edit rng: Rng) {
  site = puzzle.ship.hull_at(puzzle.solution.landing_spot)
  var choices = List<(Lot, Move)>()
  for _ in 0..12 {
    if step_back(puzzle.ship, puzzle.lot, edit rng) is some(choice) { choices.push(choice) }
  }

  (earlier, move) =
    choices.max_by(((lot, _)) => lot.cars.count(car => is_caught(car, site))) else return
  puzzle.lot = earlier
  puzzle.solution.moves.insert(0, move)
}

// Returns another lot, and the move that leads from it to this one.
fn step_back(ship: Ship, lot: Lot, edit rng: Rng) -> (Lot, Move)? {
  spot = Square(
    rng.between(1 - ship.width, lot.ground.width - 1),
    rng.between(1 - ship.height, lot.ground.height - 1),
  )
  direction = Direction.all[rng.below(4)]
  earlier = tugged(lot, ship.hull_at(spot.step(direction)), direction.opposite())
  if earlier == lot or tugged(earlier, ship.hull_at(spot), direction) != lot { return none }
  (earlier, Move { spot, direction })
}
