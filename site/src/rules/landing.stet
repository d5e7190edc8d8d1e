// When the ship may land. Its hull is given as the list of squares that it would stand on.
import ./car { Car }
import ./grid { Square }
import ./lot { Lot }
import ./roads { Roads }
import ./tug { is_caught }

// Only the first of these that applies is given. Cars are named by their place in the lot's list.
pub type Verdict =
  | over_the_fence
  | on_lampposts(List<Square>)
  | on_cars(List<Int>)
  | boxes_in(List<Int>)
  | clear

pub fn is_empty(lot: Lot, square: Square) -> Bool {
  lot.ground.has(square)
    and not lot.ground.lampposts.has(square)
    and not lot.cars.any(car => car.covers(square))
}

// The landing and its claims share `is_empty`, so this says what it means.
pub proof fn an_empty_square_is_bare_asphalt(lot: Lot, square: Square) {
  spec has_no_car = every car in lot.cars { not car.stands_on(square.x, square.y) }
  claim is_empty(lot, square) == (lot.ground.is_asphalt(square) and has_no_car)
}

// A path starts beside either end of the car, and keeps off lampposts, cars and the ship.
pub spec fn is_open_path(path: [Square], car: Car, lot: Lot, hull: [Square]) -> Bool {
  path.size > 0
    and (path[0].is_beside(car.first) or path[0].is_beside(car.last()))
    and path[path.size - 1] == lot.ground.exit
    and every square in path { is_empty(lot, square) and not hull.has(square) }
    and every i in 1..path.size { path[i].is_beside(path[i - 1]) }
}

pub spec fn can_leave(car: Car, lot: Lot, hull: [Square]) -> Bool {
  car.covers(lot.ground.exit) or any path: List<Square> { is_open_path(path, car, lot, hull) }
}

pub spec fn may_land(lot: Lot, hull: [Square]) -> Bool {
  every square in hull { is_empty(lot, square) }
    and every car in lot.cars { can_leave(car, lot, hull) }
}

pub fn judge(lot: Lot, hull: [Square]) -> Verdict {
  claim (result is :clear) == may_land(lot, hull)

  if not hull.all(square => lot.ground.has(square)) { return :over_the_fence }
  lampposts = lot.ground.lampposts.filter(post => hull.has(post))
  if not lampposts.is_empty() { return :on_lampposts(lampposts) }
  if not hull.all(square => is_empty(lot, square)) {
    return :on_cars(lot.cars_where(car => is_caught(car, hull)))
  }

  trapped = boxed_in(lot, hull)
  if trapped.is_empty() { :clear } else { :boxes_in(trapped) }
}

pub fn boxed_in(lot: Lot, hull: [Square]) -> List<Int> {
  claim every i in result { 0 <= i < lot.cars.size }
  claim every i, car in lot.cars { result.has(i) == not can_leave(car, lot, hull) }

  roads = roads_around(lot, hull)
  lot.cars_where(car => way_out(car, roads) is none)
}

pub fn roads_around(lot: Lot, hull: [Square]) -> Roads {
  claim result.exit == lot.ground.exit
  claim every square: Square {
    result.open.has(square) == (is_empty(lot, square) and not hull.has(square))
  }

  open = lot.ground.squares().filter(square => is_empty(lot, square) and not hull.has(square))
  Roads(open, lot.ground.exit)
}

// A car that stands at the gate needs no squares to get there.
pub fn way_out(car: Car, roads: Roads) -> List<Square>? {
  if car.covers(roads.exit) { return some([]) }
  roads.route_from([car.first, car.last()])
}
