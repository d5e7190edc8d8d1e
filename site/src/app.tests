import test_tabs
import ./driver { drawn_cars, open_game }

with test_tabs

test "the first lot's cars are drawn where its plan has them" {
  expect drawn_cars(open_game()) == "#...... ..#.##. ....... ....... #......"
}
