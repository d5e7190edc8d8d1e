// Fits a lot into the canvas. The picture's unit is one square, and its origin is the lot's corner.
import ../rules/car { Car }
import ../rules/grid { Direction, Square }
import ../rules/lot { Ground }
import ../rules/ship { Ship }

// These leave room for the mall above the lot, the street below it and the hedges at its sides.
const top_margin = 1.9
const bottom_margin = 1.3
const side_margin = 0.6

// The ship heaves a little way out of its box when it tugs.
const ship_margin = 0.3

pub data Point { x: F64, y: F64 }

pub fn Point.new(x: F64, y: F64) -> Point { Point { x, y } }

pub fn Point.toward(self, other: Point, share: F64) -> Point {
  Point(@x + (other.x - @x) * share, @y + (other.y - @y) * share)
}

pub fn Point.moved(self, direction: Direction, distance: F64) -> Point {
  Point(@x + F64(direction.dx) * distance, @y + F64(direction.dy) * distance)
}

pub fn corner_of(square: Square) -> Point { Point(F64(square.x), F64(square.y)) }

pub fn middle_of(square: Square) -> Point { Point(F64(square.x) + 0.5, F64(square.y) + 0.5) }

pub fn middle_of_car(car: Car) -> Point { middle_of(car.first).toward(middle_of(car.last()), 0.5) }

// `origin` is in pixels, and `scale` is the pixels to a square.
pub data Camera { origin: Point, scale: F64 }

// `size` is the canvas's, in pixels.
pub fn Camera.new(ground: Ground, size: Point) -> Camera {
  showing(ground, size, Point(0.0, 0.0), Point(0.0, 0.0))
}

pub fn Camera.with_ship(ground: Ground, size: Point, ship: Ship, spot: Point) -> Camera {
  from = Point(spot.x - ship_margin, spot.y - ship_margin)
  to = Point(spot.x + F64(ship.width) + ship_margin, spot.y + F64(ship.height) + ship_margin)
  showing(ground, size, from, to)
}

// Centers the lot, but slides and shrinks it as far as it must to show a box too.
fn showing(ground: Ground, size: Point, from: Point, to: Point) -> Camera {
  (columns, rows) = (F64(ground.width), F64(ground.height))
  (left, right) = (min(from.x, -side_margin), max(to.x, columns + side_margin))
  (top, bottom) = (min(from.y, -top_margin), max(to.y, rows + bottom_margin))
  scale = min(size.x / (right - left), size.y / (bottom - top))
  x = min((size.x - columns * scale) / 2.0, size.x - right * scale)
  y = min((size.y - (rows + bottom_margin - top_margin) * scale) / 2.0, size.y - bottom * scale)
  Camera { origin: Point(max(x, -left * scale), max(y, -top * scale)), scale }
}

pub fn Camera.to_pixels(self, point: Point) -> Point {
  Point(@origin.x + point.x * @scale, @origin.y + point.y * @scale)
}

pub fn Camera.from_pixels(self, x: F64, y: F64) -> Point {
  Point((x - @origin.x) / @scale, (y - @origin.y) / @scale)
}

pub fn rounded(number: F64) -> Int { number.round().to_int() else panic("a length isn't finite") }
