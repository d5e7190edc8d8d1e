import ../puzzles/campaign { levels }
import ../rules/samples { lot_of, squares_of }
import ../rules/tug { tugged }

test "cars leave nearest first, each by the end that's on its path" {
  trips = plan_trips(lot_of(".aa .*. ..b ^--"), [Square(2, 1)])
  expect trips[0].track[..6].map(square => (square.x, square.y))
    == [(2, 0), (1, 0), (0, 0), (0, 1), (0, 2), (0, 3)]
  expect trips[0].pose(0.0).0 == Point(2.0, 0.5)

  // The first car is one square further out, so it waits for three more of headway.
  expect trips.map(trip => trip.delay) == [3.0 / 7.0, 0.0]
  expect trips.all(trip => trip.pose(1e9).0.x > 30.0)
}

test "after each lot's landing, every car drives through the gate without touching anything" {
  puzzle = levels[each(0..levels.size)].puzzle
  var lot = copy puzzle.lot
  for move in puzzle.solution.moves {
    lot = tugged(lot, puzzle.ship.hull_at(move.spot), move.direction)
  }

  hull = puzzle.ship.hull_at(puzzle.solution.landing_spot)
  walls = lot.cars.flat_map(squares_of) + lot.ground.lampposts + hull
  for i, trip in plan_trips(lot, hull) {
    gate = trip.track.find(lot.ground.exit) else panic("a car misses the gate")
    expect squares_of(lot.cars[i]).all(square => trip.track[..trip.length].has(square))
    expect trip.track[trip.length..].all(square => not walls.has(square))
    for step in 1..trip.track.size {
      expect trip.track[step].is_beside(trip.track[step - 1])
      expect lot.ground.has(trip.track[step]) == (step <= gate)
    }
  }
}
