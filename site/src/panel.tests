import test_tabs { css, wait }
import ./builder { save_one }
import ./driver { choose, drawn_cars, follow_hints, heading, open_game, play, score, status }

with test_tabs

test "a tug moves the cars, and then the ship can land on par" {
  tab = open_game()
  expect status(tab) == "2 cars are under the hull." and score(tab) == "0 of 1"
  tab.click("Tug up")
  wait(1s)
  expect drawn_cars(tab) == "#.#.##. ....... ....... ....... #......"
  expect status(tab) == "Clear to land! Every car can reach the exit."
  tab.click("Land")
  expect status(tab) == "Landed in 1 tug, right on par."
  expect tab.count(css(".result .earned")) == 3 and tab.count(css(".tug")) == 0
}

test "landing too soon is refused, with the reason" {
  tab = open_game()
  tab.click("Land")
  expect status(tab) == "Can't land. 2 cars are under the hull."
}

test "a tug against the lampposts moves nothing, and isn't counted" {
  tab = open_game()
  tab.click("Tug down")
  expect status(tab) == "Nothing moved. Every car under the hull is blocked that way."
  expect score(tab) == "0 of 1" and tab.is_disabled("Undo")
}

test "undo takes back one tug, and restart takes back them all" {
  set_time_limit(120s)
  tab = open_game()
  for label in ["Tug left", "Tug left", "Tug up"] { tab.click(label) }
  tab.click("Undo")
  wait(1s)
  expect drawn_cars(tab) == "#...... .###... ....... ....... #......" and score(tab) == "2 of 1"
  tab.click("Restart")
  wait(1s)
  expect drawn_cars(tab) == "#...... ..#.##. ....... ....... #......" and score(tab) == "0 of 1"
}

test "following the hints lands the last lot on par" {
  set_time_limit(120s)
  tab = open_game()
  choose(tab, "Black Hole Friday")
  expect follow_hints(tab) == "right left up down up"
  expect status(tab) == "Landed in 5 tugs, right on par."
  tab.click("Choose a lot")
  expect tab.is_visible("3 of 45 stars")
}

test "after two wrong turns, the hints keep to one plan until the landing" {
  set_time_limit(120s)
  tab = open_game()
  choose(tab, "A Bigger Bite")
  play(tab, "d w")
  expect follow_hints(tab) == "up right down right left left left down"
  expect status(tab) == "Landed in 10 tugs. It can be done in 2."
  expect tab.count(css(".result .earned")) == 1
}

test "a hint that finds no way says so, and finds one again after an undo" {
  set_time_limit(120s)
  tab = open_game()
  choose(tab, "Anchors Aweigh")
  play(tab, "w s h")
  expect status(tab) == "Our navigator sees no way from here. Undo 2 tugs, and ask again."
  expect tab.count(css(".hinted")) == 0 and score(tab) == "2 of 2"
  play(tab, "z h")
  expect tab.count(css(".hinted")) == 1 and score(tab) == "1 of 2"
}

test "a hint that finds no way says how far it is back to the lot's solution" {
  set_time_limit(120s)
  tab = open_game()
  choose(tab, "Valet Service")
  play(tab, "w d w h")
  expect status(tab) == "Our navigator sees no way from here. Undo 3 tugs, and ask again."
  expect score(tab) == "3 of 4"
  tab.reload()
  play(tab, "h")
  expect status(tab) == "Our navigator sees no way from here. Undo 3 tugs, and ask again."
  play(tab, "z z h")
  expect status(tab) == "Our navigator sees no way from here. Undo a tug, and ask again."
  play(tab, "z h")
  expect status(tab) == "Hint: tug down from here."
}

test "a hint doesn't ask for the tugs that followed hints to be undone" {
  set_time_limit(120s)
  tab = open_game()
  choose(tab, "Valet Service")
  play(tab, "h s h a w d h")
  expect status(tab) == "Our navigator sees no way from here. Undo 2 tugs, and ask again."
  expect score(tab) == "4 of 4"
  play(tab, "z z h")
  expect status(tab) == "Hint: tug right from here."
}

test "a landing offers the next lot only in the campaign, even after a reload" {
  set_time_limit(120s)
  tab = open_game()
  save_one(tab)
  play(tab, "w l")
  expect heading(tab) == "My lots"
  wait(600ms)
  tab.click("Choose a lot")
  tab.click(css(".lot > span", text: "Elbow Room"))
  play(tab, "w")
  tab.reload()
  play(tab, "d l")
  expect status(tab) == "Landed in 2 tugs, right on par."
  tab.click("Next lot")
  expect heading(tab) == "Lot 3 of 15"
}
