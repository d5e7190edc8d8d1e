// A parking lot, and what's true of it however its cars are moved.
import ./car { Car }
import ./grid { Direction, Square }

// The parts of a lot that never move. `exit` is the square just inside the gate.
pub data Ground { width: Int, height: Int, lampposts: List<Square>, exit: Square }

pub fn Ground.has(self, square: Square) -> Bool {
  0 <= square.x < @width and 0 <= square.y < @height
}

// Whether a square is inside the fence and has no lamppost, said apart from `has` and `fits`.
pub spec fn Ground.is_asphalt(self, square: Square) -> Bool {
  0 <= square.x < @width and 0 <= square.y < @height and every post in @lampposts { post != square }
}

pub fn Ground.squares(self) -> List<Square> {
  claim every square: Square { result.has(square) == @has(square) }

  var squares = List<Square>()
  for y in 0..@height {
    for x in 0..@width { squares.push(Square(x, y)) }
  }

  squares
}

// Whether a car is wholly inside the fence and clear of the lampposts.
pub fn Ground.fits(self, car: Car) -> Bool {
  @has(car.first) and @has(car.last()) and not @lampposts.any(post => car.covers(post))
}

pub type Lot { pub readonly ground: Ground, pub readonly cars: List<Car> }
  claim every car in @cars { @ground.fits(car) }
  claim every i in 0..@cars.size {
    every j in 0..@cars.size { i == j or not @cars[i].overlaps(@cars[j]) }
  }

pub fn Lot.new(take ground: Ground) -> Lot { Lot { ground, cars: [] } }

// Returns false, and changes nothing, if there's no room for the car.
pub fn Lot.park(edit self, car: Car) -> Bool {
  if not @ground.fits(car) or @cars.any(other => other.overlaps(car)) { return false }
  @cars.push(car)
  true
}

// Whether each of some numbers is a car's place, and none is there twice.
pub spec fn Lot.names_cars_once(self, places: [Int]) -> Bool {
  every place in places { 0 <= place < @cars.size }
    and every i in 1..places.size { places[i - 1] < places[i] }
}

// The places in `cars` of those that pass a test.
pub fn Lot.cars_where(self, is_wanted: pure fn(Car) -> Bool) -> List<Int> {
  claim @names_cars_once(result)
  claim every i: Int {
    result.has(i) == (0 <= i < @cars.size and is_wanted(@cars[i]))
  }

  var found = List<Int>()
  for at, car in @cars {
    invariant every i in 1..found.size { found[i - 1] < found[i] }
    invariant every i: Int { found.has(i) == (0 <= i < at and is_wanted(@cars[i])) }

    if is_wanted(car) { found.push(at) }
  }

  found
}

// Whether car `i` would hit the fence or a lamppost if it moved. The gate counts as fence.
pub fn Lot.hits_obstacle(self, i: Int, direction: Direction) -> Bool {
  not @ground.fits(@cars[i].shifted(direction))
}

// Whether car `i` would run into car `j` if it moved and `j` didn't.
pub fn Lot.bumps(self, i: Int, j: Int, direction: Direction) -> Bool {
  i != j and @cars[i].shifted(direction).overlaps(@cars[j])
}

// Some cars can move together if none hits an obstacle, or a car that stays behind.
pub spec fn Lot.can_shift(self, moves: [Bool], direction: Direction) -> Bool {
  moves.size == @cars.size and every i in 0..moves.size {
    if moves[i] {
      not @hits_obstacle(i, direction)
        and every j in 0..moves.size { moves[j] or not @bumps(i, j, direction) }
    }
  }
}

pub fn Lot.shifted(self, moves: [Bool], direction: Direction) -> Lot {
  proved require @can_shift(moves, direction)

  cars =
    List.filled_by(@cars.size, i => if moves[i] { @cars[i].shifted(direction) } else { @cars[i] })
  Lot { ground: @ground, cars }
}

// This is what the owners care about, said square by square and without `fits` or `overlaps`.
pub proof fn no_car_is_ever_dented(lot: Lot, index: Int, square: Square) {
  require 0 <= index < lot.cars.size and lot.cars[index].covers(square)
  claim 0 <= square.x < lot.ground.width and 0 <= square.y < lot.ground.height
  claim not lot.ground.lampposts.has(square)
  claim every other in 0..lot.cars.size { other == index or not lot.cars[other].covers(square) }
}

// The tug and its claims share `hits_obstacle` and `bumps`, so these say what stops a car.
pub proof fn obstacles_are_the_fence_and_lampposts(lot: Lot, i: Int, direction: Direction) {
  require 0 <= i < lot.cars.size

  spec moved = lot.cars[i].shifted(direction)
  claim lot.hits_obstacle(i, direction) == any square: Square {
    moved.stands_on(square.x, square.y) and not lot.ground.is_asphalt(square)
  }

  // If any of a car is past the fence, one of its ends is.
  prove every end in [moved.first, moved.last()] { moved.stands_on(end.x, end.y) }
}

pub proof fn bumping_is_entering_another_car(lot: Lot, i: Int, j: Int, direction: Direction) {
  require 0 <= i < lot.cars.size and 0 <= j < lot.cars.size

  spec moved = lot.cars[i].shifted(direction)
  spec other = lot.cars[j]
  claim lot.bumps(i, j, direction)
    == (i != j and any square: Square {
      moved.stands_on(square.x, square.y) and other.stands_on(square.x, square.y)
    })

  // If they share any square, they share this one.
  spec corner = Square {
    x: max(moved.first.x, other.first.x),
    y: max(moved.first.y, other.first.y),
  }

  prove if moved.overlaps(other) {
    moved.stands_on(corner.x, corner.y) and other.stands_on(corner.x, corner.y)
  }
}
