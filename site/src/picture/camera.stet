// Fits a lot into the canvas. The picture's unit is one square, and its origin is the lot's corner.
import ../rules/car { Car }
import ../rules/grid { Direction, Square }
import ../rules/lot { Ground }

// These leave room for the mall above the lot, the street below it and the hedges at its sides.
const top_margin = 1.9
const bottom_margin = 1.3
const side_margin = 0.6

pub data Point { x: F64, y: F64 }

pub fn Point.new(x: F64, y: F64) -> Point { Point { x, y } }

pub fn Point.toward(self, other: Point, share: F64) -> Point {
  Point(@x + (other.x - @x) * share, @y + (other.y - @y) * share)
}

pub fn Point.moved(self, direction: Direction, distance: F64) -> Point {
  Point(@x + F64(direction.dx) * distance, @y + F64(direction.dy) * distance)
}

pub fn corner_of(square: Square) -> Point { Point(F64(square.x), F64(square.y)) }

pub fn middle_of(square: Square) -> Point { Point(F64(square.x) + 0.5, F64(square.y) + 0.5) }

pub fn middle_of_car(car: Car) -> Point { middle_of(car.first).toward(middle_of(car.last()), 0.5) }

// `origin` is in pixels, and `scale` is the pixels to a square.
pub data Camera { origin: Point, scale: F64 }

pub fn Camera.new(ground: Ground, width: F64, height: F64) -> Camera {
  (columns, rows) = (F64(ground.width), F64(ground.height))
  scale = min(width / (columns + 2.0 * side_margin), height / (rows + top_margin + bottom_margin))
  left = (width - columns * scale) / 2.0
  top = (height - (rows + bottom_margin - top_margin) * scale) / 2.0
  Camera { origin: Point(left, top), scale }
}

pub fn Camera.to_pixels(self, point: Point) -> Point {
  Point(@origin.x + point.x * @scale, @origin.y + point.y * @scale)
}

pub fn Camera.from_pixels(self, x: F64, y: F64) -> Point {
  Point((x - @origin.x) / @scale, (y - @origin.y) / @scale)
}
