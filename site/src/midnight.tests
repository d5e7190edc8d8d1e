// Lots, left open as the date changes.
import clock { FakeClock }
import json
import random
import test_tabs { BrowserTab, css, wait }
import time { Date }
import ./calendar { midnight, noon, wait_a_day }
import ./driver { choose_daily, follow_hints, open_game, play, score, status, title }
import ./puzzles/daily
import ./puzzles/kept { Kept }
import ./rules/game { Game }
import ./rules/samples { tug_at_random }

with test_tabs

test "the Daily Special's mark goes at midnight, and the game that's open plays on"
    with Clock = FakeClock { ms: midnight - 600_000 } {
  set_time_limit(120s)
  tab = open_game()
  choose_daily(tab)
  play(tab, "w")
  tab.click("Lots")
  expect tab.texts(css(".daily .tugs-in")) == ["1 tug in"]
  tab.set_frame_rate(1)
  wait(20m)
  expect tab.count(css(".tugs-in")) == 0
  tab.click("Close")
  expect (title(tab), score(tab)) == ("2027-01-08", "1 of 3")
  choose_daily(tab)
  expect title(tab) == "2027-01-09" and score(tab).starts_with("0 of ")
}

test "yesterday's best is gone when a hidden tab is shown" with Clock = FakeClock { ms: noon } {
  set_time_limit(120s)
  tab = open_game()
  choose_daily(tab)
  _ = follow_hints(tab)
  expect status(tab) == "Landed in 3 tugs, right on par."
  tab.click("Lots")
  expect tab.texts(css(".daily-best")) == ["Your best today is 3 tugs."]
  wait_a_day(tab)
  expect tab.count(css(".daily-best")) == 0
}

fn keep_game(tab: BrowserTab, day: Int, tugs: Int) {
  level = daily.level_for(Date { year: 2027, month: 1, day })
  var game = Game(level.puzzle.ship, level.puzzle.lot), rng = random.new(1)
  while game.now.tugs < tugs { tug_at_random(edit game, edit rng) }
  tab.store(:local, "game/{level.id}", Kept.of(game).map(kept => json.encode(kept)))
}

// Each date has a game with as many tugs as its day of the month, and a best of ten times that.
test "around any player's midnight, Lots shows their own date's game and best, and opens that game"
    with Clock = FakeClock { ms: noon } {
  set_time_limit(120s)
  (zone, ahead_of_utc) = each(("Asia/Kathmandu", 345m), ("America/Los_Angeles", -8h))
  (past_midnight, is_hidden, day) = each((-100ms, false, 8), (100ms, false, 9), (25h, true, 10))
  tab = open_game(time_zone: zone)
  tab.store(:local, "scores", `{"fewest_tugs":{"2027-01-08":80,"2027-01-09":90,"2027-01-10":100}}`)
  for kept_day in 8..=10 { keep_game(tab, kept_day, tugs: kept_day) }
  tab.click("Lots")
  wait(500ms)
  tab.hide()
  chosen_at = Moment.from_ms(midnight) - ahead_of_utc + past_midnight
  wait(chosen_at - Clock.now() - 2.5s)
  if not is_hidden { tab.show() }
  wait(2.5s)
  if is_hidden { tab.show() }
  expect tab.texts(css(".daily .tugs-in, .daily-best"))
    == ["{day} tugs in", "Your best today is {10 * day} tugs."]
  tab.click("Play the Daily Special")
  wait(500ms)
  expect title(tab) == "2027-01-{day.zero_pad(2)}" and score(tab).starts_with("{day} of ")
}
