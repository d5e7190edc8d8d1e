import test_tabs { css, wait }
import ./builder { save_one }
import ./driver { badge, choose, drawn_cars, heading, open_game, play, score, status }

with test_tabs

test "a tug moves the cars, and then the ship can land on par" {
  tab = open_game()
  expect status(tab) == "2 cars are under the hull." and score(tab) == "0 of 1"
  tab.click("Tug up")
  wait(1s)
  expect drawn_cars(tab) == "#.#.##. ....... ....... ....... #......"
  expect status(tab) == "Clear to land! Every car can reach the exit."
  tab.click("Land")
  expect status(tab) == "Landed in 1 tug, right on par."
  expect tab.count(css(".result .earned")) == 3 and tab.count(css(".tug")) == 0
}

test "landing too soon is refused, with the reason" {
  tab = open_game()
  tab.click("Land")
  expect status(tab) == "Can't land. 2 cars are under the hull."
}

test "a tug against the lampposts moves nothing, and isn't counted" {
  tab = open_game()
  tab.click("Tug down")
  expect status(tab) == "Nothing moved. Every car under the hull is blocked that way."
  expect score(tab) == "0 of 1" and tab.is_disabled("Undo")
}

test "undo takes back one tug, and restart takes back them all" {
  set_time_limit(120s)
  tab = open_game()
  for label in ["Tug left", "Tug left", "Tug up"] { tab.click(label) }
  tab.click("Undo")
  wait(1s)
  expect drawn_cars(tab) == "#...... .###... ....... ....... #......" and score(tab) == "2 of 1"
  tab.click("Restart")
  wait(1s)
  expect drawn_cars(tab) == "#...... ..#.##. ....... ....... #......" and score(tab) == "0 of 1"
}

test "a landing offers the next lot only in the campaign, even after a reload" {
  set_time_limit(120s)
  tab = open_game()
  save_one(tab)
  play(tab, "w l")
  expect heading(tab) == "My lots"
  wait(600ms)
  tab.click("Choose a lot")
  tab.click(css(".lot > span", text: "Elbow Room"))
  play(tab, "w")
  tab.reload()
  play(tab, "d l")
  expect status(tab) == "Landed in 2 tugs, right on par."
  tab.click("Next lot")
  expect heading(tab) == "Lot 3 of 15"
}

test "a landing leads to the next lot, where a later visit begins" {
  tab = open_game()
  for label in ["Tug up", "Land", "Next lot"] { tab.click(label) }
  expect tab.is_visible("Lot 2 of 15") and score(tab) == "0 of 2"
  tab.reload()
  expect tab.is_visible("Elbow Room")
}

test "a refused landing earns nothing, and the car that it would box in is marked" {
  tab = open_game()
  choose(tab, "Common Courtesy")
  tab.click("Land")
  wait(2s)
  expect status(tab) == "Can't land. The hull is clear, but 1 car would have no path to the exit."
  expect [badge(tab, 4.0, 0.5), badge(tab, 6.5, 3.0), badge(tab, 0.5, 3.5)]
    == ["red", "none", "none"]
  tab.click("Lots")
  expect tab.texts(css(".total")) == ["0 of 45 stars"]
}

test "a double click on Land doesn't skip the finale" {
  tab = open_game()
  tab.click("Tug up")
  tab.double_click("Land")
  expect status(tab) == "Landed in 1 tug, right on par."
}
