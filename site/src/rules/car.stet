// A car is a straight row of one, two or three squares.
import ./grid { Direction, Square }

pub type Length = Int where 1 <= it <= 3

// `first` is the car's top or left end.
pub data Car { first: Square, length: Length, is_vertical: Bool }

pub fn Car.width(self) -> Int {
  if @is_vertical { 1 } else { @length }
}

pub fn Car.height(self) -> Int {
  if @is_vertical { @length } else { 1 }
}

// The car's bottom or right end.
pub fn Car.last(self) -> Square { Square(@first.x + @width() - 1, @first.y + @height() - 1) }

pub fn Car.covers(self, square: Square) -> Bool {
  @first.x <= square.x < @first.x + @width() and @first.y <= square.y < @first.y + @height()
}

pub fn Car.overlaps(self, other: Car) -> Bool {
  @first.x < other.first.x + other.width()
    and other.first.x < @first.x + @width()
    and @first.y < other.first.y + other.height()
    and other.first.y < @first.y + @height()
}

pub fn Car.shifted(self, direction: Direction) -> Car {
  Car { ..self, first: @first.step(direction) }
}

// A car's squares, said apart from `covers`, `width` and `height`, so that it can judge them.
pub spec fn Car.stands_on(self, x: Int, y: Int) -> Bool {
  if @is_vertical {
    x == @first.x and 0 <= y - @first.y < @length
  } else {
    y == @first.y and 0 <= x - @first.x < @length
  }
}

pub spec fn Car.is_under(self, hull: [Square]) -> Bool {
  any square in hull { @stands_on(square.x, square.y) }
}

pub proof fn a_car_is_a_row_of_squares(car: Car, square: Square) {
  spec last = car.last()
  claim car.covers(square) == car.stands_on(square.x, square.y)
  claim car.stands_on(last.x, last.y)
  claim (last.x - car.first.x) + (last.y - car.first.y) == car.length - 1
}

pub proof fn a_car_moves_in_one_piece(car: Car, direction: Direction, x: Int, y: Int) {
  claim car.shifted(direction).stands_on(x + direction.dx, y + direction.dy) == car.stands_on(x, y)
}

// The rules of the tug lean on `overlaps`, so this says that it means sharing a square.
pub proof fn overlapping_is_sharing_a_square(a: Car, b: Car, square: Square) {
  spec corner = Square { x: max(a.first.x, b.first.x), y: max(a.first.y, b.first.y) }
  claim if a.covers(square) and b.covers(square) { a.overlaps(b) }
  claim if a.overlaps(b) { a.covers(corner) and b.covers(corner) }
}
