import test_tabs { BrowserTab, TestColor, css, wait }
import ../driver {
  badge, choose, color, drawn_beam, drawn_cars, fit_window, fly_away, map_of, open_game,
}
import ../puzzles/campaign { levels }
import ../rules/car { Car }
import ../rules/lot { Lot }
import ./camera { Camera }
import ./reader { expect_drawn, has_dough, has_lamppost }

with test_tabs

test "every lot's cars, lampposts and gate are drawn where the rules have them" {
  set_time_limit(300s)
  level = levels[each(0..levels.size)]
  ground = level.puzzle.lot.ground
  tab = open_game()
  choose(tab, level.title)
  shift = fly_away(tab, level.puzzle.ship, ground.width, ground.height)
  expect_drawn(tab, level.puzzle.lot, shift)
}

// The beam tints a square's very corners, where no car or halo reaches, more than the outline's
// glow does. Where the rope crosses itself it hides all four, so this looks between two of them,
// for the beam or a caught car's ring.
fn is_lit(tab: BrowserTab, x: F64, y: F64) -> Bool {
  corners = [(0.04, 0.04), (0.96, 0.04), (0.04, 0.96), (0.96, 0.96)]
  shades = corners.map(((dx, dy)) => color(tab, x + dx, y + dy))
  if shades.all(shade => shade.r > shade.g + 20) { return color(tab, x + 0.5, y + 0.08).g > 100 }
  shades.any(shade => shade.g > shade.r + 24)
}

test "each ship, its beam and its outline have its own shape, and hide no car or lamppost" {
  set_time_limit(120s)
  (title, hull, parked) = each(
    (
      "Elbow Room",
      "....... ..#.##. .#.#.#. ..###.. .......",
      "....... .#...#. .#...#. ....... #.....#",
    ),
    (
      "Double Coupons",
      "......... ..#.##... .#.#..#.. .##.#.#.. .#####... .........",
      "....###.. ..##..##. ##....##. ###...... ......##. ......##.",
    ),
    (
      "Black Hole Friday",
      ".......... ..##.##... .#..#..#.. .#.#.#.#.. ..#...##.. .#.####... ..........",
      "#......... .....####. ..####...# ...#.....# ........## .....#.##. ........##",
    ),
  )

  (columns, rows) = (hull.cut(' ').0.size, hull.split(' ').list().size)
  tab = open_game()
  choose(tab, title)
  fit_window(tab, columns, rows)
  expect drawn_beam(tab, columns, rows) == hull
  expect map_of(columns, rows, (x, y) => is_lit(tab, x, y)) == hull
  expect drawn_cars(tab, columns, rows) == parked

  lot = (levels.first_where(level => level.title == title) else panic("no such lot")).puzzle.lot
  for square in lot.ground.squares() {
    (x, y) = (F64(square.x), F64(square.y))
    is_hull = hull[square.y * (columns + 1) + square.x] == '#'
    expect has_lamppost(tab, x, y) == lot.ground.lampposts.has(square)
    if landing.is_empty(lot, square) or not is_hull { expect has_dough(tab, x, y) == is_hull }
  }
}

test "lot 15's hull, caught cars and lampposts are plain to see, on a phone too" {
  set_time_limit(120s)
  (width, height) = each((1280, 760), (390, 800))
  tab = open_game()
  tab.resize(width, height)
  choose(tab, "Black Hole Friday")
  wait(2s)
  canvas = tab.bounding_box(css("canvas"))
  camera = Camera(levels[14].puzzle.lot.ground, Point(canvas.width, canvas.height))
  points = [(1.8, 3.2), (2.5, 3.2), (4.5, 2.09), (5.5, 2.09), (4.5, 2.5), (2.5, 1.27)]
  [hull, hole, caught, free, roof, lamp] = points.map(((x, y)) => {
    at = camera.to_pixels(Point(x, y))
    tab.color_at(css("canvas"), at.x, at.y)
  }) else panic("there are six points")

  expect Int(hull.g) > 2 * Int(hole.g)
  expect caught.r > 200 and caught.g > 180 and free.r < 100

  // The rope crosses itself over this small purple car.
  expect roof.b > roof.r > roof.g
  expect lamp.r > 230 and lamp.g > 200
}

// The letters that a lot's plan gives to the cars that pass a test.
fn letters_where(lot: Lot, is_wanted: fn(Car) -> Bool) -> Text {
  var found = ""
  for i, car in lot.cars {
    if is_wanted(car) { found.add("abcdefghijklm"[i..i + 1]) }
  }

  found
}

// The middle of one side of a car, or a point that's `inset` squares in from there.
fn side_of(car: Car, side: Direction, inset: F64 = 0.0) -> (F64, F64) {
  (left, top) = (F64(car.first.x), F64(car.first.y))
  (right, bottom) = (F64(car.last().x + 1), F64(car.last().y + 1))
  match side {
    :up => ((left + right) / 2.0, top + inset)
    :down => ((left + right) / 2.0, bottom - inset)
    :left => (left + inset, (top + bottom) / 2.0)
    :right => (right - inset, (top + bottom) / 2.0)
  }
}

// The beam has b, c, l and m, so f, h and k are only ever shunted.
test "a forecast marks the cars that would be shunted too, and crosses only caught cars" {
  set_time_limit(120s)
  tab = open_game()
  choose(tab, "Black Hole Friday")
  fit_window(tab, 10, 7)
  forecasts = [
    (Direction.up, "bclm", ""),
    (:left, "bcflm", ""),
    (:right, "bchklm", ""),
    (:down, "blm", "c"),
  ]

  has_mouse = each(true, false)
  for (direction, moving, stuck) in forecasts {
    arrow = "Tug {direction.name}"
    if has_mouse { tab.hover(arrow) } else { tab.focus(arrow) }
    wait(200ms)
    for (mark, expected) in [("green", moving), ("red", stuck)] {
      marked = letters_where(levels[14].puzzle.lot, car => {
        (x, y) = side_of(car, direction)
        badge(tab, x, y) == mark
      })

      expect marked == expected
    }
  }
}

// A halo shows along a car's two long sides. The hull's outline may cross their middles.
fn has_halo(tab: BrowserTab, car: Car, is_its_color: fn(TestColor) -> Bool) -> Bool {
  sides = if car.is_vertical { [Direction.left, :right] } else { [Direction.up, :down] }
  sides.any(side => {
    (x, y) = side_of(car, side, inset: 0.1)
    is_its_color(if car.is_vertical { color(tab, x, y - 0.15) } else { color(tab, x - 0.15, y) })
  })
}

test "caught cars have a yellow halo, and boxed-in cars a red one" {
  set_time_limit(120s)
  (place, caught, trapped) = each((14, "bclm", ""), (2, "", "a"))
  lot = levels[place].puzzle.lot
  tab = open_game()
  choose(tab, levels[place].title)
  fit_window(tab, lot.ground.width, lot.ground.height)
  expect letters_where(lot, car => has_halo(tab, car, shade => shade.g > 200 and shade.b < 100))
    == caught
  expect letters_where(
    lot,
    car => has_halo(tab, car, shade => shade.r > 2 * shade.g and shade.b > shade.g),
  ) == trapped
}
