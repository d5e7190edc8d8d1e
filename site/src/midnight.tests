// Lots, left open as the date changes.
import clock { FakeClock }
import test_tabs { css, wait }
import ./driver { choose_daily, open_game, play, score, status, title }

with test_tabs

// The start of 2027-01-09 in UTC, in milliseconds.
const midnight = 1_799_452_800_000

test "the Daily Special's mark goes at midnight, and the game that's open plays on"
    with Clock = FakeClock { ms: midnight - 600_000 } {
  set_time_limit(120s)
  tab = open_game()
  choose_daily(tab)
  play(tab, "w")
  tab.click("Lots")
  expect tab.texts(css(".daily .tugs-in")) == ["1 tug in"]
  tab.set_frame_rate(1)
  wait(20m)
  expect tab.count(css(".tugs-in")) == 0
  tab.click("Close")
  expect (title(tab), score(tab)) == ("2027-01-08", "1 of 3")
  choose_daily(tab)
  expect title(tab) == "2027-01-09" and score(tab).starts_with("0 of ")
}

test "yesterday's best is gone when a hidden tab is shown"
    with Clock = FakeClock { ms: midnight - 43_200_000 } {
  set_time_limit(120s)
  tab = open_game()
  choose_daily(tab)
  for _ in 0..3 {
    play(tab, "h")
    tab.click(css(".hinted"))
  }

  play(tab, "h l")
  expect status(tab) == "Landed in 3 tugs, right on par."
  tab.click("Lots")
  expect tab.texts(css(".daily-best")) == ["Your best today is 3 tugs."]
  tab.hide()
  wait(24h)
  tab.show()
  expect tab.count(css(".daily-best")) == 0
}
