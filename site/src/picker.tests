import test_tabs { css, wait }
import ./driver { badge, choose, choose_daily, fly_away, follow_hints, open_game, score, status }
import ./picture/reader { expect_drawn }
import ./rules/samples { lot_of }

with test_tabs

test "a landing leads to the next lot, where a later visit begins" {
  tab = open_game()
  for label in ["Tug up", "Land", "Next lot"] { tab.click(label) }
  expect tab.is_visible("Lot 2 of 15") and score(tab) == "0 of 2"
  tab.reload()
  expect tab.is_visible("Elbow Room")
}

test "stars add up, and a worse landing doesn't replace a better one" {
  tab = open_game()
  for label in ["Tug up", "Land", "Next lot"] { tab.click(label) }
  roundabout = ["Tug up", "Tug down", "Tug right", "Land"]
  for label in roundabout { tab.click(label) }
  expect status(tab) == "Landed in 3 tugs. It can be done in 2."
  tab.click("Lots")
  expect tab.texts(css(".total")) == ["5 of 45 stars"]

  for label in ["Close", "Play again", "Tug up", "Tug right", "Land", "Play again"] {
    tab.click(label)
  }

  for label in roundabout { tab.click(label) }
  tab.reload()
  tab.click("Lots")
  expect tab.texts(css(".total")) == ["6 of 45 stars"] and tab.count(css(".lot .earned")) == 6
}

test "a refused landing earns nothing, and the car that it would box in is marked" {
  tab = open_game()
  choose(tab, "Common Courtesy")
  tab.click("Land")
  wait(2s)
  expect status(tab) == "Can't land. The hull is clear, but 1 car would have no path to the exit."
  expect [badge(tab, 4.0, 0.5), badge(tab, 6.5, 3.0), badge(tab, 0.5, 3.5)]
    == ["red", "none", "none"]
  tab.click("Lots")
  expect tab.texts(css(".total")) == ["0 of 45 stars"]
}

test "leaving a lot halfway leaves nothing to undo in the next" {
  tab = open_game()
  tab.click("Tug left")
  choose(tab, "Black Hole Friday")
  expect score(tab) == "0 of 5" and tab.is_disabled("Undo")
}

test "a double click on Land doesn't skip the finale" {
  tab = open_game()
  tab.click("Tug up")
  tab.double_click("Land")
  expect status(tab) == "Landed in 1 tug, right on par."
}

test "saved scores that can't be read don't stop the game" {
  tab = open_game()
  tab.store(:local, "scores", "not JSON")
  tab.reload()
  expect tab.is_visible("First Contact")
}

test "the Daily Special is today's, and hints lead to its landing" {
  set_time_limit(120s)
  tab = open_game()
  choose_daily(tab)
  expect tab.is_visible("Daily Special") and tab.is_visible("2027-03-01")
  _ = follow_hints(tab)
  expect status(tab).ends_with("right on par.")
}

// The page runs the generator as JavaScript, where daily.tests runs it as native code.
test "players in different places get the same lot for a date" {
  set_time_limit(120s)
  tab = open_game(time_zone: each("Asia/Tokyo", "America/Los_Angeles"))
  choose_daily(tab)
  expect tab.is_visible("2027-03-01") and score(tab) == "0 of 6"
  shift = fly_away(tab, :lopside, 9, 6)
  lot = lot_of("......bb. dc..h..*f .cgg....f ...*..*.a .......e. ...i...e. -----^---")
  expect_drawn(tab, lot, shift)
}

test "the Daily Special goes by the player's own calendar" {
  tab = open_game(time_zone: "Pacific/Honolulu")
  choose_daily(tab)
  expect tab.is_visible("2027-02-28") and tab.is_visible("Captain of the Nibbler")
}

test "Enter on the lot that's being played goes back to it, with its tugs" {
  tab = open_game()
  for label in ["Tug left", "Lots"] { tab.click(label) }
  wait(1s)
  tab.press("enter")
  expect tab.count(css("dialog")) == 0 and score(tab) == "1 of 1"
}

test "nothing short of a restart loses a game's tugs or its undo" {
  set_time_limit(120s)
  tab = open_game()
  lot = each(css(".lot > span", text: "Lunch Rush"), "Play the Daily Special")
  for target in ["Lots", lot] { tab.click(target) }
  wait(1s)
  tab.press("w")
  errands: List<List<Text>> = [
    ["Help", "Close"],
    ["Mute"],
    ["Hint"],
    ["Lots", "Close"],
    ["Lots", lot],
    ["Lots", css(".lot > span", text: "Elbow Room"), "Lots", lot],
  ]
  for errand in errands {
    for target in errand { tab.click(target) }
    wait(600ms)
    expect score(tab).starts_with("1 of ") and tab.is_enabled("Undo")
  }
}

test "choosing the lot that has just been landed on starts it afresh" {
  tab = open_game()
  for label in ["Tug up", "Land"] { tab.click(label) }
  choose(tab, "First Contact")
  expect score(tab) == "0 of 1" and status(tab) == "2 cars are under the hull."
}
