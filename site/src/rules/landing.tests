import random
import ./samples { lot_of, random_lot, random_square, squares_of }

fn verdict(rows: Str, hull: [(Int, Int)]) -> Verdict {
  judge(lot_of(rows), hull.map(((x, y)) => Square(x, y)))
}

test "the hull has to be inside the fence, and off lampposts and cars" {
  rows = "a.* bb. ... --^"
  expect verdict(rows, [(1, 0), each((-1, 0), (3, 0), (1, -1), (1, 3))]) == :over_the_fence
  expect verdict(rows, [(1, 0), (2, 0)]) == :on_lampposts([Square(2, 0)])
  expect verdict(rows, [(1, 0), (1, 1)]) == :on_cars([1])
}

test "the ship, a lamppost or another car can box a car in, and a diagonal gap is no way out" {
  expect verdict("a.. *.. --^", [(1, 0)]) == :boxes_in([0])
  expect verdict("a.. b.. --^", [(1, 0)]) == :boxes_in([0])
  expect verdict("a.. b.. --^", [(2, 0)]) == :clear
}

test "whatever stands at the gate shuts everyone else in" {
  expect verdict("a.b ... --^", [(2, 1)]) == :boxes_in([0, 1])
  expect verdict("a.. ..b --^", [(2, 0)]) == :boxes_in([0])
}

test "a bus leaves by an end, and not through a gap at its middle" {
  expect verdict("aaa *.. -^-", [(2, 1)]) == :boxes_in([0])
}

test "a hole in the hull may hold a lamppost, but not a car" {
  ring = [(1, 0), (0, 1), (2, 1), (1, 2)]
  expect verdict("...a .*.. .... ---^", ring) == :clear
  expect verdict(".... .a.. .... ---^", ring) == :boxes_in([0])
}

test "a way out is a shortest one" {
  lot = lot_of("aa.. .*.. .... --^-")
  route = way_out(lot.cars[0], roads_around(lot, []))
  expect route == [Square(2, 0), Square(2, 1), Square(2, 2)]
}

// Floods outward from one car, where the real code floods inward from the exit.
fn floods_to_exit(car: Car, lot: Lot, hull: [Square]) -> Bool {
  own = squares_of(car)
  walls = lot.cars.flat_map(squares_of) + lot.ground.lampposts + hull
  var seen: List<Square> = [own[0], own[own.size - 1]], next = 0
  while next < seen.size {
    for (dx, dy) in [(1, 0), (-1, 0), (0, 1), (0, -1)] {
      to = Square(seen[next].x + dx, seen[next].y + dy)
      if 0 <= to.x < 6 and 0 <= to.y < 5 and not walls.has(to) and not seen.has(to) {
        seen.push(to)
      }
    }

    next += 1
  }

  own.has(lot.ground.exit) or seen.has(lot.ground.exit)
}

test "the cars that are boxed in agree with a flood from each car" (seed: u32) {
  var rng = random.new(seed)
  lot = random_lot(edit rng)
  hull = List.filled_by(3, _ => random_square(edit rng))
  trapped = boxed_in(lot, hull)
  for i, car in lot.cars { expect trapped.has(i) == not floods_to_exit(car, lot, hull) }
}

test "a refusal gives the first reason, and names all that it applies to" {
  rows = "a*b* cc.. ...d ^---"
  top_row: List<(Int, Int)> = [(0, 0), (1, 0), (2, 0), (3, 0)]
  expect verdict(rows, top_row + [(4, 0)]) == :over_the_fence
  expect verdict(rows, top_row + top_row) == :on_lampposts([Square(1, 0), Square(3, 0)])
  expect verdict(rows, [(3, 2), (0, 1), (1, 1), (3, 2)]) == :on_cars([2, 3])
}

test "a square gets a dot just when a small car could drive out from it" (seed: u32) {
  var rng = random.new(seed)
  lot = random_lot(edit rng)
  hull = List.filled_by(3, _ => random_square(edit rng))
  walls = lot.cars.flat_map(squares_of) + lot.ground.lampposts + hull
  dotted = roads_around(lot, hull).connected()
  for square in lot.ground.squares() {
    small_car = Car { first: square, length: 1, is_vertical: false }
    expect dotted.has(square) == (not walls.has(square) and floods_to_exit(small_car, lot, hull))
  }
}
