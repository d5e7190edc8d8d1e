import test_tabs { BrowserTab, css, wait }
import ../driver {
  choose, color, drawn_beam, drawn_cars, fit_window, is_paint, map_of, open_game, point,
}
import ../puzzles/campaign { levels }
import ../rules/car { Car }

with test_tabs

// A lamp is all but white, and has the dark cap of its post just above it.
fn has_lamppost(tab: BrowserTab, x: F64, y: F64) -> Bool {
  lamp = color(tab, x + 0.5, y + 0.28)
  lamp.r > 250 and lamp.g > 240 and color(tab, x + 0.5, y + 0.15).r < 60
}

// The barrier's second stripe is red.
fn has_gate(tab: BrowserTab, column: Int, rows: Int) -> Bool {
  stripe = color(tab, F64(column) + 0.3, F64(rows) + 0.1)
  stripe.r > 230 and stripe.g < 110
}

// Finds each car from its top left end. Paint runs up to a square's edge only inside a car.
fn read_cars(tab: BrowserTab, squares: [Square]) -> List<Car> {
  var found = List<Car>()
  for first in squares {
    (x, y) = (F64(first.x), F64(first.y))
    if found.any(car => car.covers(first)) or not driver.has_car(tab, x, y) { continue }
    var width = 1, height = 1
    while is_paint(color(tab, x + F64(width), y + 0.5)) { width += 1 }
    while is_paint(color(tab, x + 0.5, y + F64(height))) { height += 1 }
    found.push(Car { first, length: width * height, is_vertical: height > 1 })
  }

  found
}

test "every lot's cars, lampposts and gate are drawn where the rules have them" {
  set_time_limit(300s)
  level = levels[each(0..levels.size)]
  (ground, parked) = (level.puzzle.lot.ground, level.puzzle.lot.cars)
  tab = open_game()
  choose(tab, level.title)
  for _ in 0..8 {
    for key in ["up", "left"] { tab.press(key) }
  }

  fit_window(tab, ground.width, ground.height)
  squares = ground.squares()
  expect read_cars(tab, squares) == parked.sorted_by(car => (car.first.y, car.first.x))
  expect squares.filter(at => has_lamppost(tab, F64(at.x), F64(at.y))) == ground.lampposts
  for x in 0..ground.width {
    expect has_gate(tab, x, ground.height) == (x == ground.exit.x)
  }
}
