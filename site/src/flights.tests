// Test flights, while another tab changes the draft.
import test_tabs { wait }
import ./builder { build_tiny, open_workshop, put, test_fly, test_landing }
import ./driver { drawn_cars, open_game, play, score, status }

with test_tabs

const not_counted = "The draft has changed, so this landing doesn't count."

test "a landing on a draft that has changed doesn't count, and Fly again flies the new one" {
  set_time_limit(120s)
  (first, second) = (open_game(), open_game())
  build_tiny(first)
  first.click("Test flight")
  open_workshop(second)
  put(second, "Car, 1 square", [(7, 5)])
  play(first, "w l")
  expect status(first) == not_counted and test_landing(second) == "No test landing yet"
  expect ["Save", "Fly again", "Edit"].map(label => first.is_visible(label)) == [false, true, true]
  first.click("Fly again")
  wait(2s)
  expect drawn_cars(first) == "....... ..#.... ....... ....... ......#"
  play(first, "w l")
  expect status(first) == "Landed in 1 tug." and test_landing(second) == "Test landing: 1 tug"
  wait(600ms)
  first.click("Save")
  wait(2s)
  expect score(first) == "0 of 1" and drawn_cars(first) == "....... ..#.... ....... ....... ......#"
}

test "a flight plays on until Restart takes up the new draft, and a new name changes nothing" {
  set_time_limit(120s)
  (first, second) = (open_game(), open_game())
  build_tiny(first)
  test_fly(first, "a")
  open_workshop(second)
  put(second, "Car, 1 square", [(5, 2)])
  wait(1s)
  expect score(first) == "1" and drawn_cars(first) == "....... .#..... ....... ....... ......."
  first.press("r")
  expect score(first) == "0" and status(first) == "2 cars are under the hull."
  second.type("Name", "Renamed")
  play(first, "w l")
  expect status(first) == "Landed in 1 tug."
  first.click("Save")
  expect score(first) == "0 of 1"
}
