fn outline(ship: Ship) -> Text {
  hull = ship.hull_at(Square(10, 20))
  rows = List.filled_by(ship.height, y => {
    List
      .filled_by(ship.width, x => if hull.has(Square(10 + x, 20 + y)) { "#" } else { "." })
      .join("")
  })

  rows.join(" ")
}

test "each hull has its shape" {
  expect outline(:nibbler) == ".#.## #.#.# .###."
  expect outline(:lopside) == ".#.##. #.#..# ##.#.# #####."
  expect outline(:mother_dough) == ".##.##. #..#..# #.#.#.# .#...## #.####."
}

test "a rope is unbroken, and stays in its box" (ship: Ship) {
  rope = ship.rope()
  expect rope.all(square => 0 <= square.x < ship.width and 0 <= square.y < ship.height)
  for i in 1..rope.size {
    expect max((rope[i].x - rope[i - 1].x).abs(), (rope[i].y - rope[i - 1].y).abs()) == 1
  }
}

test "a ship can hover wherever any of its hull is over the lot" (ship: Ship) {
  ground = Ground { width: 8, height: 6, lampposts: [], exit: Square(0, 5) }
  for y in -9..15 {
    for x in -9..15 {
      spot = Square(x, y)
      if ship.hull_at(spot).any(square => ground.has(square)) {
        expect ship.nearest_spot(spot, ground) == spot
      }
    }
  }
}
