import test_tabs { css, wait }
import ./builder { build_tiny, test_fly }
import ./driver { heading, marked_lots, open_game, play, score, status }

with test_tabs

test "a test flight has no par, hint, score or kept game, and the open lot's game waits" {
  set_time_limit(120s)
  tab = open_game()
  play(tab, "a a")
  kept = tab.stored(:local, "game/First Contact")
  build_tiny(tab)
  test_fly(tab, "a z d r h")
  expect (heading(tab), score(tab), status(tab)) == ("Test flight", "0", "1 car is under the hull.")
  expect not tab.is_visible("Hint")
  play(tab, "w")
  expect marked_lots(tab) == ["1 First Contact 2 tugs in"]
  play(tab, "l")
  expect status(tab) == "Landed in 1 tug." and tab.count(css(".stars")) == 0
  expect tab.stored_keys(:local) == ["draft", "game/First Contact", "last_open"]
  expect tab.stored(:local, "game/First Contact") == kept
  if each(true, false) {
    driver.choose(tab, "First Contact")
  } else {
    tab.click("Edit")
    wait(600ms)
    tab.click("Leave")
  }

  expect score(tab) == "2 of 1" and tab.is_visible("Hint")
}
