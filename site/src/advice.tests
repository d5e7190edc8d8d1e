import test_tabs { css }
import ./driver { choose, follow_hints, open_game, play, score, status }

with test_tabs

test "following the hints lands the last lot on par" {
  set_time_limit(120s)
  tab = open_game()
  choose(tab, "Black Hole Friday")
  expect follow_hints(tab) == "right left up down up"
  expect status(tab) == "Landed in 5 tugs, right on par."
  tab.click("Choose a lot")
  expect tab.is_visible("3 of 45 stars")
}

test "after two wrong turns, the hints keep to one plan until the landing" {
  set_time_limit(120s)
  tab = open_game()
  choose(tab, "A Bigger Bite")
  play(tab, "d w")
  expect follow_hints(tab) == "up right down right left left left down"
  expect status(tab) == "Landed in 10 tugs. It can be done in 2."
  expect tab.count(css(".result .earned")) == 1
}

test "a hint that finds no way says so, and finds one again after an undo" {
  set_time_limit(120s)
  tab = open_game()
  choose(tab, "Anchors Aweigh")
  play(tab, "w s h")
  expect status(tab) == "Our navigator sees no way from here. Undo 2 tugs, and ask again."
  expect tab.count(css(".hinted")) == 0 and score(tab) == "2 of 2"
  play(tab, "z h")
  expect tab.count(css(".hinted")) == 1 and score(tab) == "1 of 2"
}

test "a hint that finds no way says how far it is back to the lot's solution" {
  set_time_limit(120s)
  tab = open_game()
  choose(tab, "Valet Service")
  play(tab, "w d w h")
  expect status(tab) == "Our navigator sees no way from here. Undo 3 tugs, and ask again."
  expect score(tab) == "3 of 4"
  tab.reload()
  play(tab, "h")
  expect status(tab) == "Our navigator sees no way from here. Undo 3 tugs, and ask again."
  play(tab, "z z h")
  expect status(tab) == "Our navigator sees no way from here. Undo a tug, and ask again."
  play(tab, "z h")
  expect status(tab) == "Hint: tug down from here."
}

test "a hint doesn't ask for the tugs that followed hints to be undone" {
  set_time_limit(120s)
  tab = open_game()
  choose(tab, "Valet Service")
  play(tab, "h s h a w d h")
  expect status(tab) == "Our navigator sees no way from here. Undo 2 tugs, and ask again."
  expect score(tab) == "4 of 4"
  play(tab, "z z h")
  expect status(tab) == "Hint: tug right from here."
}
