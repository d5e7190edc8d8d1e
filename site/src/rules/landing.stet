// When the ship may land. Its hull is given as the list of squares that it would stand on.
import ./car { Car }
import ./grid { Square }
import ./lot { Lot }
import ./roads { Roads, is_route }
import ./tug { is_caught }

// Only the first of these that applies is given. Cars are named by their place in the lot's list.
pub type Verdict =
  | over_the_fence
  | on_lampposts(List<Square>)
  | on_cars(List<Int>)
  | boxes_in(List<Int>)
  | clear

pub fn is_empty(lot: Lot, square: Square) -> Bool {
  lot.ground.has(square)
    and not lot.ground.lampposts.has(square)
    and not lot.cars.any(car => car.covers(square))
}

// The landing and its claims share `is_empty`, so this says what it means.
pub proof fn an_empty_square_is_bare_asphalt(lot: Lot, square: Square) {
  spec has_no_car = every car in lot.cars { not car.stands_on(square.x, square.y) }
  claim is_empty(lot, square) == (lot.ground.is_asphalt(square) and has_no_car)
}

// A path starts beside either end of the car, and keeps off lampposts, cars and the ship.
pub spec fn is_open_path(path: [Square], car: Car, lot: Lot, hull: [Square]) -> Bool {
  path.size > 0
    and (path[0].is_beside(car.first) or path[0].is_beside(car.last()))
    and path[path.size - 1] == lot.ground.exit
    and every square in path { is_empty(lot, square) and not hull.has(square) }
    and every i in 1..path.size { path[i].is_beside(path[i - 1]) }
}

pub spec fn can_leave(car: Car, lot: Lot, hull: [Square]) -> Bool {
  car.covers(lot.ground.exit) or any path: List<Square> { is_open_path(path, car, lot, hull) }
}

pub spec fn may_land(lot: Lot, hull: [Square]) -> Bool {
  every square in hull { is_empty(lot, square) }
    and every car in lot.cars { can_leave(car, lot, hull) }
}

pub fn judge(lot: Lot, hull: [Square]) -> Verdict {
  claim (result is :clear) == may_land(lot, hull)

  // A refusal gives the first reason that applies, and names just what's in the way.
  spec is_inside = every square in hull {
    0 <= square.x < lot.ground.width and 0 <= square.y < lot.ground.height
  }

  spec is_on_asphalt = every square in hull { lot.ground.is_asphalt(square) }
  claim (result is :over_the_fence) == not is_inside
  claim if result is :on_lampposts(posts) {
    posts.size > 0 and posts == lot.ground.lampposts.filter(post => hull.has(post))
  }

  claim if result is :on_cars(named) {
    is_on_asphalt
      and lot.names_cars_once(named)
      and every i, car in lot.cars { named.has(i) == car.is_under(hull) }
  }

  claim if result is :boxes_in(named) {
    every square in hull { is_empty(lot, square) }
      and lot.names_cars_once(named)
      and every i, car in lot.cars { named.has(i) == not can_leave(car, lot, hull) }
  }

  claim if result is :on_cars(named) | :boxes_in(named) { named.size > 0 }

  if not hull.all(square => lot.ground.has(square)) { return :over_the_fence }
  lampposts = lot.ground.lampposts.filter(post => hull.has(post))
  if not lampposts.is_empty() { return :on_lampposts(lampposts) }
  if not hull.all(square => is_empty(lot, square)) {
    return :on_cars(lot.cars_where(car => is_caught(car, hull)))
  }

  trapped = boxed_in(lot, hull)
  if trapped.is_empty() { :clear } else { :boxes_in(trapped) }
}

pub fn boxed_in(lot: Lot, hull: [Square]) -> List<Int> {
  claim lot.names_cars_once(result)
  claim every i, car in lot.cars { result.has(i) == not can_leave(car, lot, hull) }

  roads = roads_around(lot, hull)
  prove every car in lot.cars { can_leave(car, lot, hull) == has_way_out(car, roads) } by {
    paths_are_routes(car, lot, hull, roads)
  }

  var trapped = List<Int>()
  for at, car in lot.cars {
    invariant lot.names_cars_once(trapped) and every i in trapped { i < at }
    invariant every i in 0..at { trapped.has(i) == not has_way_out(lot.cars[i], roads) }

    if way_out(car, roads) is none { trapped.push(at) }
  }

  trapped
}

spec fn is_way_out(route: [Square], car: Car, roads: Roads) -> Bool {
  is_route(route, roads.open, roads.exit)
    and (route[0].is_beside(car.first) or route[0].is_beside(car.last()))
}

spec fn has_way_out(car: Car, roads: Roads) -> Bool {
  car.covers(roads.exit) or any route: List<Square> { is_way_out(route, car, roads) }
}

// The rule speaks of paths through a lot, and the search of routes over its open squares.
proof fn paths_are_routes(car: Car, lot: Lot, hull: [Square], roads: Roads) {
  require roads.exit == lot.ground.exit
  require every square: Square {
    roads.open.has(square) == (is_empty(lot, square) and not hull.has(square))
  }

  claim can_leave(car, lot, hull) == has_way_out(car, roads)
}

pub fn roads_around(lot: Lot, hull: [Square]) -> Roads {
  claim result.exit == lot.ground.exit
  claim every square: Square {
    result.open.has(square) == (is_empty(lot, square) and not hull.has(square))
  }

  open = lot.ground.squares().filter(square => is_empty(lot, square) and not hull.has(square))
  Roads(open, lot.ground.exit)
}

// A car that stands at the gate needs no squares to get there.
pub fn way_out(car: Car, roads: Roads) -> List<Square>? {
  claim (result is not none) == has_way_out(car, roads)
  claim if result is some(route) and not car.covers(roads.exit) { is_way_out(route, car, roads) }

  if car.covers(roads.exit) { return some([]) }
  roads.route_from([car.first, car.last()])
}
