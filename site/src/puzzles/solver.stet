// Looks for a short way to land, by a beam search. It may miss the shortest, or find none.
import json { Json }
import ../rules/grid { Direction, Square }
import ../rules/landing
import ../rules/lot { Ground, Lot }
import ../rules/reach
import ../rules/ship { Ship }
import ../rules/tug { is_caught, tugged }

pub data Move { spot: Square, direction: Direction }
pub Move is Json

pub data Solution { moves: List<Move>, landing_spot: Square }

// A place where the ship could land if there were no cars. `depths` has each square's distance from
// somewhere that a car could then be left, row by row.
type Site { spot: Square, hull: List<Square>, depths: List<Int> }

// A lot that the search has reached, with the site that looks best there.
type Attempt { lot: Lot, moves: List<Move>, spot: Square, trouble: Int }

// After each round of tugs, only the `breadth` most promising lots are followed up.
pub fn solve(ship: Ship, lot: Lot, breadth: Size, max_tugs: Int) -> Solution? {
  sites = landing_sites(ship, lot.ground)
  if sites.is_empty() { return none }

  beams = every_spot(ship, lot.ground).map(spot => (spot, ship.hull_at(spot)))
  var seen = Set.of([lot.cars])
  var attempts: List<Attempt> = [assess(lot, [], sites)]
  while attempts.first() is some(best) {
    if best.trouble == 0 {
      return Solution { moves: best.moves, landing_spot: best.spot }
    }

    if best.moves.size >= max_tugs { break }

    var next = List<Attempt>()
    for attempt in attempts {
      for move in distinct_moves(attempt.lot, beams) {
        after = tugged(attempt.lot, ship.hull_at(move.spot), move.direction)
        if seen.add(after.cars) { next.push(assess(after, attempt.moves + [move], sites)) }
      }
    }

    next.sort_by(attempt => attempt.trouble)
    next.truncate(breadth)
    attempts = next
  }

  none
}

fn every_spot(ship: Ship, ground: Ground) -> List<Square> {
  var spots = List<Square>()
  for y in 1 - ship.height..ground.height {
    for x in 1 - ship.width..ground.width { spots.push(Square(x, y)) }
  }

  // Of two spots that catch the same cars, the one nearer the middle makes a clearer hint.
  spots.sorted_by(spot => {
    (2 * spot.x + ship.width - ground.width).abs()
      + (2 * spot.y + ship.height - ground.height).abs()
  })
}

// Spots that catch the same cars have the same effect, so only the first is tried.
fn distinct_moves(lot: Lot, beams: [(Square, List<Square>)]) -> List<Move> {
  var catches = Set<List<Int>>(), moves = List<Move>()
  for (spot, beam) in beams {
    if catches.add(lot.cars_where(car => is_caught(car, beam))) {
      for direction in Direction.all { moves.push(Move { spot, direction }) }
    }
  }

  moves
}

fn landing_sites(ship: Ship, ground: Ground) -> List<Site> {
  empty_lot = Lot(ground)
  squares = ground.squares()
  squares.filter_map(spot => {
    hull = ship.hull_at(spot)
    if landing.judge(empty_lot, hull) is not :clear or hull.has(ground.exit) { return none }
    parking = landing.roads_around(empty_lot, hull).connected()
    depths = reach.distances(
      squares.size,
      i => parking.has(squares[i]),
      (i, j) => squares[i].is_beside(squares[j]),
    )

    Site { spot, hull, depths: depths.map(depth => Int(depth else panic("a grid is connected"))) }
  })
}

fn assess(take lot: Lot, take moves: List<Move>, sites: [Site]) -> Attempt {
  var spot = sites[0].spot, least = Int.max_value()
  for site in sites {
    trouble = trouble_at(site, lot)
    if trouble < least { (spot, least) = (site.spot, trouble) }
  }

  Attempt { lot, moves, spot, trouble: least }
}

// A guess at how much work a site still needs. It's 0 only if the rules allow the landing.
fn trouble_at(site: Site, lot: Lot) -> Int {
  width = lot.ground.width
  digging = lot.cars.sum(car => {
    (first, last) = (car.first, car.last())
    max(site.depths[first.y * width + first.x], site.depths[last.y * width + last.x])
  })

  if digging > 0 { return 2 * digging + 1 }

  match landing.judge(lot, site.hull) {
    :clear => 0
    :boxes_in(cars) | :on_cars(cars) => 1 + min(cars.size, 4)
    :over_the_fence | :on_lampposts(_) => panic("a site is clear of the fence and the lampposts")
  }
}

// Plays a solution by the rules, and says whether it ends in a landing.
pub fn Solution.works(self, ship: Ship, start: Lot) -> Bool {
  var lot = copy start
  for move in @moves { lot = tugged(lot, ship.hull_at(move.spot), move.direction) }
  landing.judge(lot, ship.hull_at(@landing_spot)) is :clear
}

// The shortest solution that's made by leaving out any of some moves, wherever it then lands. This
// tries every choice of them, so it suits only a few.
pub fn shortest_within(moves: [Move], ship: Ship, lot: Lot) -> Solution? {
  room = lot.ground.squares().first_where(spot => landing.judge(lot, ship.hull_at(spot)) is :clear)
  if room is some(landing_spot) { return Solution { moves: [], landing_spot } }

  var found = List<Solution>()
  for i, move in moves {
    after = tugged(lot, ship.hull_at(move.spot), move.direction)
    rest = shortest_within(moves[i + 1..], ship, after) else continue
    found.push(Solution { ..rest, moves: [move] + rest.moves })
  }

  found.min_by(solution => solution.moves.size)
}
