// A lot as it's laid out in the workshop, and the edits that can be made to it.
import ../rules/car { Car }
import ../rules/grid { Square }
import ../rules/lot { Ground, Lot }
import ../rules/plan
import ../rules/ship { Ship }

pub const min_width = 7
pub const max_width = 12
pub const min_height = 5
pub const max_height = 9
const max_cars = 26

pub table Misfit   | reason: Str {
  wrong_size       | "A lot is 7 to 12 squares wide, and 5 to 9 high."
  too_many_cars    | "A lot holds at most 26 cars."
  gate_outside     | "That would leave the gate outside the fence."
  lamppost_outside | "That would leave a lamppost outside the fence."
  car_outside      | "That would leave a car outside the fence."
  two_lampposts    | "Two lampposts would overlap."
  car_on_lamppost  | "A car and a lamppost would overlap."
  two_cars         | "Two cars would overlap."
}

// Its cars and lampposts are in reading order, so layouts that look the same are equal.
pub type Layout { pub readonly ship: Ship, pub readonly lot: Lot }
  claim is_allowed(@lot.ground) and @lot.cars.size <= 26

spec fn is_allowed(ground: Ground) -> Bool {
  7 <= ground.width <= 12
    and 5 <= ground.height <= 9
    and 0 <= ground.exit.x < ground.width
    and ground.exit.y == ground.height - 1
    and every post in ground.lampposts {
      0 <= post.x < ground.width and 0 <= post.y < ground.height
    }
}

pub fn Layout.new(ship: Ship, ground: Ground, cars: [Car]) -> Layout fails Misfit {
  if not (min_width <= ground.width <= max_width and min_height <= ground.height <= max_height) {
    fail Misfit.wrong_size
  }

  if cars.size > max_cars { fail Misfit.too_many_cars }
  if not ground.has(ground.exit) or ground.exit.y != ground.height - 1 { fail Misfit.gate_outside }
  if not ground.lampposts.all(post => ground.has(post)) { fail Misfit.lamppost_outside }
  for i, post in ground.lampposts {
    if ground.lampposts[..i].has(post) { fail Misfit.two_lampposts }
  }

  var lot =
    Lot(Ground { ..ground, lampposts: ground.lampposts.sorted_by(post => (post.y, post.x)) })
  for car in cars.sorted_by(car => (car.first.y, car.first.x)) {
    if not ground.has(car.first) or not ground.has(car.last()) { fail Misfit.car_outside }
    if not ground.fits(car) { fail Misfit.car_on_lamppost }
    if not lot.park(squared_up(car)) { fail Misfit.two_cars }
  }

  Layout { ship, lot }
}

// A one-square car is the same whichever way it was put down.
fn squared_up(car: Car) -> Car {
  Car { ..car, is_vertical: car.is_vertical and car.length > 1 }
}

pub fn Layout.empty() -> Layout {
  lot = Lot(Ground { width: 7, height: 5, lampposts: [], exit: Square(3, 4) })
  Layout { ship: :nibbler, lot }
}

pub const id_prefix = "lot/"

// No two layouts have the same id, and it's never a date or the title of one of the fifteen.
pub fn Layout.id(self) -> Text {
  "{id_prefix}{@ship.name}/{plan.write(@lot).replace("\n", "/")}"
}

// `remove` and `move` take a car by any of its squares, and do nothing to an empty one.
pub type Edit =
  | ship(Ship)
  | width(Int)
  | height(Int)
  | gate(Int)
  | add_lamppost(Square)
  | add_car(Car)
  | remove(Square)
  | move(from: Square, to: Square)

pub fn Layout.edited(self, change: Edit) -> Layout fails Misfit {
  var ship = @ship, ground = copy @lot.ground, cars = copy @lot.cars
  match change {
    :ship(chosen) => ship = chosen
    :width(width) => ground.width = width
    :height(height) => (ground.height, ground.exit.y) = (height, height - 1)
    :gate(column) => ground.exit.x = column
    :add_lamppost(square) => ground.lampposts.push(square)
    :add_car(car) => cars.push(car)
    :remove(square) => {
      ground.lampposts.retain(post => post != square)
      cars.retain(car => not car.covers(square))
    }
    :move(from, to) => {
      for edit post in ground.lampposts {
        if post == from { post = to }
      }

      for edit car in cars {
        if car.covers(from) {
          car.first = Square(car.first.x + to.x - from.x, car.first.y + to.y - from.y)
        }
      }
    }
  }

  Layout(ship, ground, cars)
}
