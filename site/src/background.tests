import test_tabs { css, wait }
import ./driver { choose_daily, heading, marked_lots, open_game, score, status }

with test_tabs, WorkerScript = LeftToBrowser {}

test "a Daily Special that can't load says so, and can be tried again" {
  tab = open_game()
  WorkerScript.may_load.answer_next(false)
  for label in ["Tug left", "Lots", "Play the Daily Special"] { tab.click(label) }
  wait(1s)
  expect tab.texts(css("dialog [role=alert]"))
    == ["Today's lot couldn't be loaded. Try again when you're online."]
  expect score(tab) == "1 of 1"
  tab.click("Play the Daily Special")
  wait(500ms)
  expect tab.is_visible("2027-03-01") and tab.count(css("dialog")) == 0
}

test "a hint that can't load says so, and can be asked for again" {
  tab = open_game()
  WorkerScript.may_load.answer_next(false)
  tab.press("h")
  wait(500ms)
  expect status(tab) == "Our navigator couldn't be reached. Try again when you're online."
  tab.press("h")
  wait(500ms)
  expect status(tab) == "Hint: tug up from here."
}

test "a Daily Special that can't be reopened says so, and its game is still kept" {
  set_time_limit(120s)
  tab = open_game()
  choose_daily(tab)
  tab.press("w")
  for _ in 0..2 { WorkerScript.may_load.answer_next(false) }
  tab.reload()
  wait(500ms)
  expect status(tab) == "Today's lot couldn't be loaded. Try again when you're online."
  expect heading(tab) == "Lot 1 of 15" and marked_lots(tab) == ["1 tug in"]
  choose_daily(tab)
  expect score(tab) == "1 of 6"
}
