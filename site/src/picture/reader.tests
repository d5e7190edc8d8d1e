// Helpers for the page tests, which read a whole lot back from the canvas.
import test_tabs { BrowserTab, TestColor }
import ../driver { color, has_car, is_paint }
import ../rules/car { Car }
import ../rules/grid { Square }
import ../rules/lot { Lot }

// Expects every car, lamppost and the shut gate in its place, and none elsewhere. The ship has to
// be clear of them, and the window has to fit the lot. `shift` is what `fly_away` gave.
pub fn expect_drawn(tab: BrowserTab, lot: Lot, shift: (F64, F64) = (0.0, 0.0)) {
  ground = lot.ground
  squares = ground.squares()
  expect read_cars(tab, squares, shift) == lot.cars.sorted_by(car => (car.first.y, car.first.x))
  expect squares.filter(at => has_lamppost(tab, F64(at.x) + shift.0, F64(at.y) + shift.1))
    == ground.lampposts
  for x in 0..ground.width {
    expect has_gate(tab, x, ground.height, shift) == (x == ground.exit.x)
  }
}

// A lamp is all but white, and has the dark cap of its post just above it.
pub fn has_lamppost(tab: BrowserTab, x: F64, y: F64) -> Bool {
  lamp = color(tab, x + 0.5, y + 0.28)
  lamp.r > 250 and lamp.g > 240 and color(tab, x + 0.5, y + 0.15).r < 60
}

// The barrier's second stripe is red.
pub fn has_gate(tab: BrowserTab, column: Int, rows: Int, shift: (F64, F64) = (0.0, 0.0)) -> Bool {
  stripe = color(tab, F64(column) + shift.0 + 0.3, F64(rows) + shift.1 + 0.1)
  stripe.r > 230 and stripe.g < 110
}

// Finds each car from its top left end. Paint runs up to a square's edge only inside a car.
fn read_cars(tab: BrowserTab, squares: [Square], shift: (F64, F64)) -> List<Car> {
  var found = List<Car>()
  for first in squares {
    (x, y) = (F64(first.x) + shift.0, F64(first.y) + shift.1)
    if found.any(car => car.covers(first)) or not has_car(tab, x, y) { continue }
    var width = 1, height = 1
    while is_paint(color(tab, x + F64(width), y + 0.5)) { width += 1 }
    while is_paint(color(tab, x + 0.5, y + F64(height))) { height += 1 }
    found.push(Car { first, length: width * height, is_vertical: height > 1 })
  }

  found
}

// Dough is the only brown in a lot.
fn is_dough(shade: TestColor) -> Bool { shade.g > shade.b + 35 and 10 * shade.g < 8 * shade.r }

// The rope needn't pass through a square's very middle.
pub fn has_dough(tab: BrowserTab, x: F64, y: F64) -> Bool {
  points = [(0.5, 0.5), (0.2, 0.5), (0.8, 0.5), (0.5, 0.2), (0.5, 0.8)]
  points.any(((dx, dy)) => is_dough(color(tab, x + dx, y + dy)))
}
