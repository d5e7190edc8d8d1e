import test_tabs { css, wait }
import ./driver { choose, choose_daily, fly_away, follow_hints, open_game, score, status }
import ./picture/reader { expect_drawn }
import ./rules/samples { lot_of }

with test_tabs

test "leaving a lot halfway leaves nothing to undo in the next" {
  tab = open_game()
  tab.click("Tug left")
  choose(tab, "Black Hole Friday")
  expect score(tab) == "0 of 5" and tab.is_disabled("Undo")
}

test "the Daily Special is today's, and hints lead to its landing" {
  set_time_limit(120s)
  tab = open_game()
  choose_daily(tab)
  expect tab.is_visible("Daily Special") and tab.is_visible("2027-03-01")
  _ = follow_hints(tab)
  expect status(tab).ends_with("right on par.")
}

// The page runs the generator as JavaScript, where daily.tests runs it as native code.
test "players in different places get the same lot for a date" {
  set_time_limit(120s)
  tab = open_game(time_zone: each("Asia/Tokyo", "America/Los_Angeles"))
  choose_daily(tab)
  expect tab.is_visible("2027-03-01") and score(tab) == "0 of 6"
  shift = fly_away(tab, :lopside, 9, 6)
  lot = lot_of("......bb. dc..h..*f .cgg....f ...*..*.a .......e. ...i...e. -----^---")
  expect_drawn(tab, lot, shift)
}

test "the Daily Special goes by the player's own calendar" {
  tab = open_game(time_zone: "Pacific/Honolulu")
  choose_daily(tab)
  expect tab.is_visible("2027-02-28") and tab.is_visible("Captain of the Nibbler")
}

test "Enter on the lot that's being played goes back to it, with its tugs" {
  tab = open_game()
  for label in ["Tug left", "Lots"] { tab.click(label) }
  wait(1s)
  tab.press("enter")
  expect tab.count(css("dialog")) == 0 and score(tab) == "1 of 1"
}

test "nothing short of a restart loses a game's tugs or its undo" {
  set_time_limit(120s)
  tab = open_game()
  lot = each(css(".lot > span", text: "Lunch Rush"), "Play the Daily Special")
  for target in ["Lots", lot] { tab.click(target) }
  wait(1s)
  tab.press("w")
  errands: List<List<Text>> = [
    ["Help", "Close"],
    ["Mute"],
    ["Hint"],
    ["Lots", "Close"],
    ["Lots", lot],
    ["Lots", css(".lot > span", text: "Elbow Room"), "Lots", lot],
  ]
  for errand in errands {
    for target in errand { tab.click(target) }
    wait(600ms)
    expect score(tab).starts_with("1 of ") and tab.is_enabled("Undo")
  }
}

test "choosing the lot that has just been landed on starts it afresh" {
  tab = open_game()
  for label in ["Tug up", "Land"] { tab.click(label) }
  choose(tab, "First Contact")
  expect score(tab) == "0 of 1" and status(tab) == "2 cars are under the hull."
}
