import random
import ./samples { lot_of, random_lot, random_square, rows_of, squares_of }

fn after(rows: Str, beam: [(Int, Int)], direction: Direction) -> Text {
  rows_of(tugged(lot_of(rows), beam.map(((x, y)) => Square(x, y)), direction))
}

test "one square under the beam catches the whole car, which may go sideways" {
  expect after("aaa ... ^--", [(each(0..3), 0)], :down) == "... aaa ^--"
}

test "a car in a hole of the beam isn't caught" {
  expect after("... abc ^--", [(0, 1), (2, 1)], :up) == "a.c .b. ^--"
}

test "a car shunts the chain that it meets, and moves just once however it's pushed" {
  expect after("abbc.d. ^------", [(0, 0), (1, 0), (2, 0)], :right) == ".abbcd. ^------"
}

test "a chain stays put against the fence, the gate or a lamppost" {
  expect after("ab. ^--", [(1, 0)], :left) == "ab. ^--"
  expect after("a b ^", [(0, 0)], :down) == "a b ^"
  expect after("ab*. c... ^---", [(0, 0), (0, 1)], :right) == "ab*. .c.. ^---"
}

test "a stuck car shunts nothing, but a caught car ahead of it still goes" {
  expect after("a*. ab. ^--", [(0, 0)], :right) == "a*. ab. ^--"
  expect after("a*. ab. ^--", [(0, 0), (1, 1)], :right) == "a*. a.b ^--"
}

// The cars that one car would push, found square by square, or no cars if any would be stopped.
fn pushed_by(lot: Lot, first: Int, dx: Int, dy: Int) -> List<Int> {
  var chain: List<Int> = [first], next = 0
  while next < chain.size {
    for square in squares_of(lot.cars[chain[next]]) {
      to = Square(square.x + dx, square.y + dy)
      if not (0 <= to.x < 6 and 0 <= to.y < 5) or lot.ground.lampposts.has(to) { return [] }
      for i, car in lot.cars {
        if squares_of(car).has(to) and not chain.has(i) { chain.push(i) }
      }
    }

    next += 1
  }

  chain
}

test "a tug agrees with pushing each caught car's chain by hand" (seed: u32, direction: Direction) {
  var rng = random.new(seed)
  lot = random_lot(edit rng)
  beam = List.filled_by(6, _ => random_square(edit rng))
  var moved = List<Int>()
  for i, car in lot.cars {
    if squares_of(car).any(square => beam.has(square)) {
      moved.extend(pushed_by(lot, i, direction.dx, direction.dy))
    }
  }

  for i, car in tugged(lot, beam, direction).cars {
    steps = if moved.has(i) { 1 } else { 0 }
    (dx, dy) = (steps * direction.dx, steps * direction.dy)
    expect squares_of(car) == squares_of(lot.cars[i]).map(was => Square(was.x + dx, was.y + dy))
  }
}
