import clock { FakeClock }
import random
import test_tabs { BrowserTab, css, wait }
import ./calendar { noon, wait_a_day }
import ./driver {
  choose, choose_daily, drawn_cars, heading, marked_lots, open_game, play, score, status,
}
import ./puzzles/campaign { levels }
import ./rules/samples { tug_at_random }

with test_tabs

test "a reload brings back the cars, the ship and the count, until the landing" {
  set_time_limit(120s)
  tab = open_game()
  choose(tab, "Elbow Room")
  play(tab, "left left a right right right right")
  tab.reload()
  expect heading(tab) == "Lot 2 of 15" and score(tab) == "1 of 2"
  expect status(tab) == "1 car is under the hull. The ship hangs over the fence."
  play(tab, "d left left l")
  expect status(tab) == "Landed in 2 tugs, right on par."
  tab.reload()
  expect heading(tab) == "Lot 1 of 15"
  tab.click("Lots")
  expect tab.name_of(css(".lot", showing: "Elbow Room")) == "2 Elbow Room 3 of 3 stars"
}

test "each lot keeps its own game, with its undos" {
  set_time_limit(120s)
  tab = open_game()
  choose(tab, "Elbow Room")
  play(tab, "left left a")
  choose(tab, "Valet Service")
  play(tab, "w d w")
  tab.reload()
  expect heading(tab) == "Lot 13 of 15" and score(tab) == "3 of 4"
  expect marked_lots(tab) == ["2 Elbow Room 1 tug in", "13 Valet Service 3 tugs in"]
  choose(tab, "Elbow Room")

  // The ship comes back over the fence, where it draws the view aside.
  play(tab, "right")
  wait(2s)
  expect drawn_cars(tab) == "....... #....#. #....#. ....... #.....#" and score(tab) == "1 of 2"
  play(tab, "z right")
  wait(1s)
  expect drawn_cars(tab) == "....... .#...#. .#...#. ....... #.....#" and score(tab) == "0 of 2"
  expect marked_lots(tab) == ["13 Valet Service 3 tugs in"]
}

test "landing, restarting or undoing every tug drops that lot's game, and no other" {
  set_time_limit(120s)
  tab = open_game()
  play(tab, "a")
  choose(tab, "Elbow Room")
  play(tab, "w d {each("l", "r", "z z")}")
  tab.reload()
  expect heading(tab) == "Lot 1 of 15" and score(tab) == "1 of 1"
  choose(tab, "Elbow Room")
  expect score(tab) == "0 of 2" and tab.browser_messages().is_empty()
}

test "the spot that a hint flew to is kept" {
  tab = open_game()
  choose(tab, "Elbow Room")
  play(tab, "left left a h")
  tab.reload()
  play(tab, "d left left l")
  expect status(tab) == "Landed in 2 tugs, right on par."
}

test "a game that can't be read, or doesn't fit, is dropped and costs nothing else" {
  set_time_limit(120s)
  tab = open_game()
  play(tab, "w l")
  choose(tab, "Lunch Rush")
  play(tab, "w")
  choose(tab, "Elbow Room")
  play(tab, "w")
  tab.store(
    :local,
    "game/Elbow Room",
    each(some("nonsense"), tab.stored(:local, "game/Lunch Rush")),
  )
  tab.reload()
  expect heading(tab) == "Lot 2 of 15" and score(tab) == "0 of 2"
  expect tab.stored_keys(:local) == ["game/Lunch Rush", "last_open", "scores"]
  tab.click("Lots")
  expect tab.name_of(css(".lot", showing: "First Contact")) == "1 First Contact 3 of 3 stars"
}

test "if the browser refuses to save, play goes on, and games last for the visit" {
  set_time_limit(120s)
  tab = open_game()
  play(tab, "a")
  tab.set_storage_full(true)
  play(tab, "w")
  choose(tab, "Elbow Room")
  play(tab, "w")
  choose(tab, "First Contact")
  expect score(tab) == "2 of 1"
  expect marked_lots(tab) == ["1 First Contact 2 tugs in", "2 Elbow Room 1 tug in"]
  play(tab, "l")
  expect status(tab) == "Landed in 2 tugs. It can be done in 1."
  choose(tab, "Elbow Room")
  tab.set_storage_full(false)
  play(tab, "d")
  tab.reload()
  expect heading(tab) == "Lot 2 of 15" and score(tab) == "2 of 2"
}

test "two tabs on one lot each play their own game, and the latest change is kept" {
  set_time_limit(120s)
  (first, second) = (open_game(), open_game())
  play(first, "a a")
  expect score(second) == "0 of 1"
  play(second, "w")
  choose(first, "First Contact")
  expect score(first) == "2 of 1" and marked_lots(first) == ["1 First Contact 2 tugs in"]
  second.reload()
  expect score(second) == "1 of 1"
  play(first, "up")
  second.reload()
  expect score(second) == "2 of 1"
}

test "a tab with no tugs of its own doesn't drop another's game, and can choose it" {
  set_time_limit(120s)
  (idle, busy) = (open_game(), open_game())
  play(busy, "a a")
  play(idle, "s left z l h r")
  expect score(idle) == "0 of 1"
  choose(idle, "First Contact")
  expect score(idle) == "2 of 1"
}

test "two tabs on different lots keep both games, and a third's marks follow them" {
  set_time_limit(120s)
  (first, second) = (open_game(), open_game())
  choose(first, "Elbow Room")
  choose(second, "Valet Service")
  play(first, "left left a")
  play(second, "w")
  third = open_game()
  expect marked_lots(third) == ["2 Elbow Room 1 tug in", "13 Valet Service 1 tug in"]
  expect [first, second, third].map(heading) == ["Lot 2 of 15", "Lot 13 of 15", "Lot 13 of 15"]
  third.click("Lots")
  play(first, "right right right right d")
  expect third.texts(css(".tugs-in")) == ["2 tugs in", "1 tug in"]
}

test "a game that doesn't fit its lot has no mark" {
  tab = open_game()
  play(tab, "a")
  tab.store(:local, "game/Elbow Room", tab.stored(:local, "game/First Contact"))
  expect marked_lots(tab) == ["1 First Contact 1 tug in"]
}

test "a Daily Special's game comes back only on its own date" with Clock = FakeClock { ms: noon } {
  set_time_limit(120s)
  tab = open_game()
  choose_daily(tab)
  play(tab, "w")
  tab.reload()
  wait(500ms)
  expect tab.is_visible("2027-01-08") and score(tab) == "1 of 3" and tab.is_enabled("Undo")
  expect marked_lots(tab) == ["1 tug in"]
  wait_a_day(tab)
  tab.reload()
  wait(500ms)
  expect heading(tab) == "Lot 1 of 15" and marked_lots(tab).is_empty()
  choose_daily(tab)
  expect tab.is_visible("2027-01-09") and score(tab).starts_with("0 of ")
}

test "a Daily Special that's open at midnight plays on, and leaves the next day's alone" {
  set_time_limit(120s)
  late = open_game()
  choose_daily(late)
  play(late, "w")
  wait_a_day(late)
  early = open_game()
  choose_daily(early)
  play(early, "w")
  play(late, "s")
  expect late.is_visible("2027-03-01") and score(late) == "2 of 6"
  expect marked_lots(late) == ["1 tug in"]
  choose_daily(late)
  expect late.is_visible("2027-03-02") and score(late).starts_with("1 of ")
}

test "a Daily Special's game that doesn't fit has no mark, and isn't opened" {
  set_time_limit(120s)
  tab = open_game()
  play(tab, "a")
  choose_daily(tab)
  play(tab, "w")
  is_last_open = each(true, false)
  if not is_last_open { choose(tab, "First Contact") }
  expect marked_lots(tab) == ["1 tug in", "1 First Contact 1 tug in"]
  tab.store(:local, "game/2027-03-01", tab.stored(:local, "game/First Contact"))
  tab.reload()
  wait(500ms)
  expect heading(tab) == "Lot 1 of 15" and marked_lots(tab) == ["1 First Contact 1 tug in"]
  choose_daily(tab)
  expect score(tab) == "0 of 6"
}

test "keys do nothing while the Daily Special is being reopened, and work once it is" {
  set_time_limit(120s)
  tab = open_game()
  play(tab, "a")
  choose_daily(tab)
  play(tab, "w")
  tab.reload()
  expect tab.is_visible("Baking today's lot…")
  play(tab, "r")
  wait(500ms)
  play(tab, "s")
  expect marked_lots(tab) == ["2 tugs in", "1 First Contact 1 tug in"]
}

test "a visit clears away the games of dates that are over everywhere, and no scores" {
  tab = open_game()
  play(tab, "a")
  scores = `{"fewest_tugs":{"Elbow Room":2,"2027-02-27":4}}`
  tab.store(:local, "scores", scores)
  for date in ["2026-12-31", "2027-02-27", "2027-02-28", "2027-03-02"] {
    tab.store(:local, "game/{date}", tab.stored(:local, "game/First Contact"))
  }

  tab.reload()
  expect tab.stored_keys(:local).filter(key => key.starts_with("game/"))
    == ["game/2027-02-28", "game/2027-03-02", "game/First Contact"]
  expect tab.stored(:local, "scores") == scores
}

test "a game of over a thousand tugs comes back, and its hint says to restart" {
  set_time_limit(120s)
  var game = Game(levels[12].puzzle.ship, levels[12].puzzle.lot), rng = random.new(1)
  expect game.tug(:up) and game.tug(:right) and game.tug(:up)
  while game.now.tugs < 1001 { tug_at_random(edit game, edit rng) }
  tab = open_game()
  tab.store(:local, "game/Valet Service", Kept.of(game).map(kept => json.encode(kept)))
  choose(tab, "Valet Service")
  play(tab, "h")
  expect status(tab) == "Our navigator sees no way from here. Restart, and ask again."
  expect score(tab) == "1001 of 4"
  play(tab, "r h")
  expect status(tab) == "Hint: tug down from here."
}

test "a lot that's chosen while the Daily Special is being reopened stays open" {
  set_time_limit(120s)
  tab = open_game()
  choose_daily(tab)
  play(tab, "w")
  tab.reload()
  tab.click("Lots")
  expect tab.count(css(".baking")) == 1
  tab.click(css(".lot > span", text: "First Contact"))
  wait(500ms)
  expect heading(tab) == "Lot 1 of 15" and marked_lots(tab) == ["1 tug in"]
}
