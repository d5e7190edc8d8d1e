// A run of tugs: where it leads, how it's taken from a game and played again, and its text form.
import json { Json }
import ./game { Game }
import ./grid { Direction, Square }
import ./landing
import ./lot { Lot }
import ./ship { Ship }
import ./tug { tugged }

// A tug, and the spot that it's made from.
pub data Move { spot: Square, direction: Direction }
pub Move is Json

pub data Solution { moves: List<Move>, landing_spot: Square }

// Whether making some moves in turn takes the cars from `start` to `end`.
pub spec fn leads_to(ship: Ship, start: Lot, moves: [Move], end: Lot) -> Bool {
  move = moves.last() else return start == end
  any before: Lot {
    leads_to(ship, start, moves[..moves.size - 1], before) and move.turns(ship, before, end)
  }
}

pub spec fn Move.turns(self, ship: Ship, before: Lot, after: Lot) -> Bool {
  ship.hull_at(@spot) returns _
    and tugged(before, ship.hull_at(@spot), @direction) returns _
    and tugged(before, ship.hull_at(@spot), @direction) == after
}

pub spec fn Solution.ends_in_landing(self, ship: Ship, start: Lot) -> Bool {
  any end: Lot {
    leads_to(ship, start, @moves, end) and landing.may_land(end, ship.hull_at(@landing_spot))
  }
}

// Makes a solution's tugs, and says whether they leave room to land. Unlike `fly`, this doesn't ask
// whether a player could make them.
pub fn Solution.works(self, ship: Ship, start: Lot) -> Bool {
  claim if result { @ends_in_landing(ship, start) }

  var lot = copy start
  for done, move in @moves {
    invariant leads_to(ship, start, @moves[..done], lot)

    lot = tugged(lot, ship.hull_at(move.spot), move.direction)
  }

  landing.judge(lot, ship.hull_at(@landing_spot)) is :clear
}

// Every tug that counts in a game, oldest first.
pub fn moves_of(game: Game) -> List<Move> {
  game.history.map(made => Move { spot: made.from.spot, direction: made.direction })
}

// Plays a new game by some moves, and then flies to `last_spot`. Gives none unless the ship can fly
// to each spot, and each tug counts.
pub fn replay(ship: Ship, start: Lot, moves: [Move], last_spot: Square) -> Game? {
  claim if result is some(game) {
    game.ship == ship
      and game.lot_after(0) == start
      and not game.has_landed
      and game.now.tugs == moves.size
      and game.now.spot == last_spot
      and leads_to(ship, start, moves, game.now.lot)
  }

  var game = Game(ship, start)
  for done, move in moves {
    invariant leads_to(ship, start, moves[..done], game.now.lot)

    spec before = game.now.lot
    game.hover(move.spot)
    if game.now.spot != move.spot or not game.tug(move.direction) { return none }
    prove move.turns(ship, before, game.now.lot)
  }

  game.hover(last_spot)
  if game.now.spot != last_spot { return none }
  game
}

// Gives none unless the solution can be replayed, and the ship then lands.
pub fn Solution.fly(self, ship: Ship, start: Lot) -> Game? {
  claim if result is some(game) {
    game.ship == ship
      and game.lot_after(0) == start
      and game.has_landed
      and game.now.tugs == @moves.size
      and ship.hull_at(@landing_spot) returns _
      and landing.may_land(game.now.lot, ship.hull_at(@landing_spot))
      and @ends_in_landing(ship, start)
  }

  var game = try replay(ship, start, @moves, @landing_spot)
  if not game.land() { return none }
  game
}

// Reads steps such as "1 0 up, 2 0 land", where each begins with the ship's spot.
pub fn parse_solution(steps: Str) -> Solution? {
  var moves = List<Move>()
  for step in steps.split(',') {
    [x, y, word] = step.trim().split(' ').list() else return none
    spot = Square(try x.to_int(), try y.to_int())
    if word == "land" { return Solution { moves, landing_spot: spot } }
    moves.push(Move { spot, direction: try Direction.from_name(word) })
  }

  none
}

pub fn write_solution(solution: Solution) -> Text {
  tugs = solution.moves.map(move => "{move.spot.x} {move.spot.y} {move.direction.name}, ")
  "{tugs.join("")}{solution.landing_spot.x} {solution.landing_spot.y} land"
}
