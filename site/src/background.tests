import test_tabs { css, wait }
import ./driver { open_game, score, status }

with test_tabs, WorkerScript = LeftToBrowser {}

test "a Daily Special that can't load says so, and can be tried again" {
  tab = open_game()
  WorkerScript.may_load.answer_next(false)
  for label in ["Tug left", "Lots", "Play the Daily Special"] { tab.click(label) }
  wait(1s)
  expect tab.texts(css("dialog [role=alert]"))
    == ["Today's lot couldn't be loaded. Try again when you're online."]
  expect score(tab) == "1 of 1"
  tab.click("Play the Daily Special")
  wait(500ms)
  expect tab.is_visible("2027-03-01") and tab.count(css("dialog")) == 0
}

test "a hint that can't load says so, and can be asked for again" {
  tab = open_game()
  WorkerScript.may_load.answer_next(false)
  tab.press("h")
  wait(500ms)
  expect status(tab) == "Our navigator couldn't be reached. Try again when you're online."
  tab.press("h")
  wait(500ms)
  expect status(tab) == "Hint: tug up from here."
}
