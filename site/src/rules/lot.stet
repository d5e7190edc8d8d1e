// A parking lot, and what's true of it however its cars are moved.
import ./car { Car }
import ./grid { Square }

// The parts of a lot that never move. `exit` is the square just inside the gate.
pub data Ground { width: Int, height: Int, lampposts: List<Square>, exit: Square }

pub fn Ground.has(self, square: Square) -> Bool {
  0 <= square.x < @width and 0 <= square.y < @height
}

// Whether a car is wholly inside the fence and clear of the lampposts.
pub fn Ground.fits(self, car: Car) -> Bool {
  @has(car.first) and @has(car.last()) and not @lampposts.any(post => car.covers(post))
}

pub type Lot { pub readonly ground: Ground, pub readonly cars: List<Car> }
  claim every car in @cars { @ground.fits(car) }
  claim every i in 0..@cars.size {
    every j in 0..@cars.size { i == j or not @cars[i].overlaps(@cars[j]) }
  }

pub fn Lot.new(take ground: Ground) -> Lot { Lot { ground, cars: [] } }

// Returns false, and changes nothing, if there's no room for the car.
pub fn Lot.park(edit self, car: Car) -> Bool {
  if not @ground.fits(car) or @cars.any(other => other.overlaps(car)) { return false }
  @cars.push(car)
  true
}

// This is what the owners care about, said square by square and without `fits` or `overlaps`.
pub proof fn no_car_is_ever_dented(lot: Lot, index: Int, square: Square) {
  require 0 <= index < lot.cars.size and lot.cars[index].covers(square)
  claim 0 <= square.x < lot.ground.width and 0 <= square.y < lot.ground.height
  claim not lot.ground.lampposts.has(square)
  claim every other in 0..lot.cars.size { other == index or not lot.cars[other].covers(square) }
}
