import ../rules/samples { lot_of }

test "cars leave nearest first, each by the end that's on its path" {
  trips = plan_trips(lot_of(".aa .*. ..b ^--"), [Square(2, 1)])
  expect trips[0].track[..6].map(square => (square.x, square.y))
    == [(2, 0), (1, 0), (0, 0), (0, 1), (0, 2), (0, 3)]
  expect trips[0].pose(0.0).0 == Point(2.0, 0.5)

  // The first car is one square further out, so it waits for three more of headway.
  expect trips.map(trip => trip.delay) == [3.0 / 7.0, 0.0]
  expect trips.all(trip => trip.pose(1e9).0.x > 30.0)
}
