// After a landing every car drives home, along the path that the rules found for it.
import ../rules/car { Car }
import ../rules/grid { Square }
import ../rules/landing
import ../rules/lot { Lot }
import ../rules/roads { Roads }
import ./camera { Point, middle_of }

// Speed is in squares a second, and the headway is the squares from one car's nose to the next's.
const speed = 7.0
const headway = 4.0

// The track begins with the squares that the car stands on, from its tail to its nose.
pub type Trip { track: List<Square>, length: Int, delay: F64 = 0.0 }

// Gives a trip for each car, timed so that they pass the gate in single file, nearest first.
pub fn plan_trips(lot: Lot, hull: [Square]) -> List<Trip> {
  roads = landing.roads_around(lot, hull)
  var trips = lot.cars.map(car => Trip { track: track_for(car, roads), length: car.length })
  order = List.filled_by(trips.size, i => i).sorted_by(i => trips[i].distance())
  var turn = 0.0
  for i in order {
    turn = max(turn + headway, F64(trips[i].distance()))
    trips[i].delay = (turn - F64(trips[i].distance())) / speed
  }

  trips
}

fn Trip.distance(self) -> Int { @track.size - @length }

fn track_for(car: Car, roads: Roads) -> List<Square> {
  route = landing.way_out(car, roads) else panic("a ship only lands if every car can leave")
  var body = List.filled_by(car.length, i => {
    if car.is_vertical {
      Square(car.first.x, car.first.y + i)
    } else {
      Square(car.first.x + i, car.first.y)
    }
  })

  street = Square(roads.exit.x, roads.exit.y + 1)
  if car.first.is_beside(route.first() else street) { body.reverse() }
  body + route + List.filled_by(40, i => Square(street.x + i, street.y))
}

// The car's middle and the angle of its body, some seconds after the gate opens.
pub fn Trip.pose(self, seconds: F64) -> (Point, F64) {
  driven = ((seconds - @delay) * speed).clamp(0.0, F64(@distance() - 1))
  middle = driven + F64(@length - 1) / 2.0
  reach = max(F64(@length - 1) / 2.0, 0.4)
  (tail, nose) = (@point_at(middle - reach), @point_at(middle + reach))
  (tail.toward(nose, 0.5), (nose.y - tail.y).atan2(nose.x - tail.x))
}

pub fn Trip.has_begun(self, seconds: F64) -> Bool { seconds > @delay }

fn Trip.point_at(self, along: F64) -> Point {
  i = along.floor().to_int_clamped(0, @track.size - 2)
  middle_of(@track[i]).toward(middle_of(@track[i + 1]), along - F64(i))
}
