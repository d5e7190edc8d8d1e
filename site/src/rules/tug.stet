// What one tug of the tractor beam does. The beam is the list of squares under the hull.
import ./car { Car }
import ./grid { Direction, Square }
import ./lot { Lot }
import ./reach

pub fn is_caught(car: Car, beam: [Square]) -> Bool {
  claim result == car.is_under(beam)

  beam.any(square => car.covers(square))
}

// Says of each car whether it's up against the fence, a lamppost or another car that's stuck.
pub fn stuck_cars(lot: Lot, direction: Direction) -> List<Bool> {
  claim result.size == lot.cars.size
  claim every i in 0..result.size {
    result[i]
      == (lot.hits_obstacle(i, direction)
        or any j in 0..result.size { result[j] and lot.bumps(i, j, direction) })
  }

  links_to_obstacle = reach.distances(
    lot.cars.size,
    i => lot.hits_obstacle(i, direction),
    (ahead, behind) => lot.bumps(behind, ahead, direction),
  )

  links_to_obstacle.map(links => links is not none)
}

// Says of each car whether it moves, because the beam drags it or because a moving car shunts it.
pub fn moving_cars(lot: Lot, beam: [Square], direction: Direction) -> List<Bool> {
  spec is_stuck = stuck_cars(lot, direction)
  claim result.size == lot.cars.size
  claim every i in 0..result.size {
    result[i]
      == ((is_caught(lot.cars[i], beam) and not is_stuck[i])
        or any j in 0..result.size { result[j] and lot.bumps(j, i, direction) })
  }

  claim every i in 0..result.size { not (result[i] and is_stuck[i]) }
  claim lot.can_shift(result, direction)

  stuck = stuck_cars(lot, direction)
  links_to_beam = reach.distances(
    lot.cars.size,
    i => not stuck[i] and is_caught(lot.cars[i], beam),
    (behind, ahead) => not stuck[ahead] and lot.bumps(behind, ahead, direction),
  )

  links_to_beam.map(links => links is not none)
}

pub fn tugged(lot: Lot, beam: [Square], direction: Direction) -> Lot {
  spec moves = moving_cars(lot, beam, direction)
  claim result.ground == lot.ground and result.cars.size == lot.cars.size
  claim every i, car in lot.cars {
    result.cars[i] == if moves[i] { car.shifted(direction) } else { car }
  }

  lot.shifted(moving_cars(lot, beam, direction), direction)
}

// A car only bumps one that's further along, so no chain is a ring. That's why the claims above
// leave just one answer, though each defines a car's fate by its neighbors'.
pub proof fn chains_run_one_way(lot: Lot, i: Int, j: Int, direction: Direction) {
  require 0 <= i < lot.cars.size and 0 <= j < lot.cars.size and lot.bumps(i, j, direction)

  spec behind = lot.cars[i].first
  spec ahead = lot.cars[j].first
  claim (ahead.x - behind.x) * direction.dx + (ahead.y - behind.y) * direction.dy > 0
}
