// Looks for a short way to land, by a beam search. It may miss the shortest, or find none.
import ../rules/grid { Direction, Square }
import ../rules/landing
import ../rules/lot { Ground, Lot }
import ../rules/moves { Move, Solution, leads_to }
import ../rules/reach
import ../rules/ship { Ship }
import ../rules/tug { is_caught, tugged }

// A place where the ship could land if there were no cars. `depths` has each square's distance from
// somewhere that a car could then be left, row by row.
type Site { spot: Square, hull: List<Square>, depths: List<Int> }

// A lot that the search has reached, with the site that looks best there.
type Attempt { lot: Lot, moves: List<Move>, spot: Square, trouble: Int }

spec fn Attempt.is_sound(self, ship: Ship, start: Lot) -> Bool {
  leads_to(ship, start, @moves, @lot)
    and if @trouble == 0 { landing.may_land(@lot, ship.hull_at(@spot)) }
}

// After each round of tugs, only the `breadth` most promising lots are followed up. No more tugs
// are tried once the effort passes `max_effort`. So that effort keeps roughly in step with time on
// any lot, a tug counts 1 for each car, and judging a landing 1 for each square.
pub fn solve(
  ship: Ship,
  lot: Lot,
  breadth: Size,
  max_tugs: Int,
  max_effort: Int? = none,
) -> Solution? {
  claim if result is some(found) { found.ends_in_landing(ship, lot) }

  sites = landing_sites(ship, lot.ground)
  if sites.is_empty() { return none }

  beams = every_spot(ship, lot.ground).map(spot => (spot, ship.hull_at(spot)))
  var seen = Set.of([lot.cars]), effort = 0
  var attempts: List<Attempt> = [assess(lot, [], sites, edit effort)]
  while attempts.first() is some(best) {
    invariant every tried in attempts { tried.is_sound(ship, lot) }

    if best.trouble == 0 {
      return Solution { moves: best.moves, landing_spot: best.spot }
    }

    if best.moves.size >= max_tugs { break }

    var next = List<Attempt>()
    for attempt in attempts {
      invariant every tried in next { tried.is_sound(ship, lot) }

      for move in distinct_moves(attempt.lot, beams) {
        invariant every tried in next { tried.is_sound(ship, lot) }

        if max_effort is some(most) and effort > most { break }
        effort += lot.cars.size
        after = tugged(attempt.lot, ship.hull_at(move.spot), move.direction)
        prove move.turns(ship, attempt.lot, after)
        prove leads_to(ship, lot, attempt.moves + [move], after)
        if seen.add(after.cars) {
          next.push(assess(after, attempt.moves + [move], sites, edit effort))
        }
      }
    }

    next.sort_by(attempt => attempt.trouble)
    next.truncate(breadth)
    attempts = next
  }

  none
}

fn every_spot(ship: Ship, ground: Ground) -> List<Square> {
  var spots = List<Square>()
  for y in 1 - ship.height..ground.height {
    for x in 1 - ship.width..ground.width { spots.push(Square(x, y)) }
  }

  // Of two spots that catch the same cars, the one nearer the middle makes a clearer hint.
  spots.sorted_by(spot => {
    (2 * spot.x + ship.width - ground.width).abs()
      + (2 * spot.y + ship.height - ground.height).abs()
  })
}

// Spots that catch the same cars have the same effect, so only the first is tried.
fn distinct_moves(lot: Lot, beams: [(Square, List<Square>)]) -> List<Move> {
  var catches = Set<List<Int>>(), moves = List<Move>()
  for (spot, beam) in beams {
    if catches.add(lot.cars_where(car => is_caught(car, beam))) {
      for direction in Direction.all { moves.push(Move { spot, direction }) }
    }
  }

  moves
}

fn landing_sites(ship: Ship, ground: Ground) -> List<Site> {
  claim every site in result { site.hull == ship.hull_at(site.spot) }

  empty_lot = Lot(ground)
  squares = ground.squares()
  var sites = List<Site>()
  for spot in squares {
    hull = ship.hull_at(spot)
    if landing.judge(empty_lot, hull) is not :clear or hull.has(ground.exit) { continue }
    parking = landing.roads_around(empty_lot, hull).connected()
    steps = reach.distances(
      squares.size,
      i => parking.has(squares[i]),
      (i, j) => squares[i].is_beside(squares[j]),
    )

    depths = steps.map(depth => Int(depth else panic("a grid is connected")))
    sites.push(Site { spot, hull, depths })
  }

  sites
}

fn assess(take lot: Lot, take moves: List<Move>, sites: [Site], edit effort: Int) -> Attempt {
  claim result.lot == old lot and result.moves == old moves
  claim if result.trouble == 0 {
    any site in sites {
      site.spot == result.spot and landing.may_land(result.lot, site.hull)
    }
  }

  var spot = sites[0].spot, least = Int.max_value()
  for site in sites {
    trouble = trouble_at(site, lot, edit effort)
    if trouble < least { (spot, least) = (site.spot, trouble) }
  }

  Attempt { lot, moves, spot, trouble: least }
}

// A guess at how much work a site still needs. It's 0 only if the rules allow the landing.
fn trouble_at(site: Site, lot: Lot, edit effort: Int) -> Int {
  claim if result == 0 { landing.may_land(lot, site.hull) }

  width = lot.ground.width
  digging = lot.cars.sum(car => {
    (first, last) = (car.first, car.last())
    max(site.depths[first.y * width + first.x], site.depths[last.y * width + last.x])
  })

  if digging > 0 { return 2 * digging + 1 }

  effort += width * lot.ground.height
  match landing.judge(lot, site.hull) {
    :clear => 0
    :boxes_in(cars) | :on_cars(cars) => 1 + min(cars.size, 4)
    :over_the_fence | :on_lampposts(_) => panic("a site is clear of the fence and the lampposts")
  }
}

// The shortest solution that's made by leaving out any of some moves, wherever it then lands. This
// tries every choice of them, so it suits only a few.
pub fn shortest_within(moves: [Move], ship: Ship, lot: Lot) -> Solution? {
  room = lot.ground.squares().first_where(spot => landing.judge(lot, ship.hull_at(spot)) is :clear)
  if room is some(landing_spot) { return Solution { moves: [], landing_spot } }

  var found = List<Solution>()
  for i, move in moves {
    after = tugged(lot, ship.hull_at(move.spot), move.direction)
    rest = shortest_within(moves[i + 1..], ship, after) else continue
    found.push(Solution { ..rest, moves: [move] + rest.moves })
  }

  found.min_by(solution => solution.moves.size)
}
