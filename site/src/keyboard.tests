import test_tabs { BrowserTab, css, wait }
import ./builder { build_tiny, drafted, fly_and_edit, square, test_landing, tiny_drafted }
import ./driver { choose, hold, open_game, play, score, status }

with test_tabs

test "a lot can be played by keys alone" {
  tab = open_game()
  choose(tab, "Common Courtesy")
  play(tab, "left left")
  expect status(tab) == "1 car is under the hull. The ship hangs over the fence."
  play(tab, "w z s right right l")
  expect status(tab) == "Landed in 1 tug, right on par."
  wait(1s)
  tab.press("enter")
  expect tab.is_visible("Lot 4 of 15")
}

test "after a landing, only the restart key does anything" {
  tab = open_game()
  play(tab, "w l s z h left l")
  expect status(tab) == "Landed in 1 tug, right on par."
  tab.press("r")
  expect status(tab) == "2 cars are under the hull." and score(tab) == "0 of 1"
}

test "keys don't reach the game while the help is open" {
  tab = open_game()
  tab.click("Help")
  tab.press("w")
  tab.press("escape")
  expect score(tab) == "0 of 1"
  tab.press("w")
  expect score(tab) == "1 of 1"
}

test "a hint goes when the ship moves, even if it hasn't arrived yet" {
  tab = open_game()
  play(tab, "h")
  expect tab.count(css(".hinted")) == 1

  // `play` would wait for the hint.
  for key in ["down", "h", "down"] { tab.press(key) }
  wait(500ms)
  expect tab.count(css(".hinted")) == 0 and status(tab) == "The ship hangs over the fence."
}

test "each key tugs or flies its own way" {
  tab = open_game()
  choose(tab, "Food Court")
  play(tab, "a w up right right right right d left left left down down l")
  expect status(tab) == "Landed in 3 tugs, right on par."
}

test "a held key keeps flying, but tugs only once" {
  tab = open_game()
  for key in ["a", "down"] { hold(tab, key, 1) }
  expect score(tab) == "1 of 1" and status(tab) == "The ship hangs over the fence."
}

test "in the workshop, a held Z undoes one edit, and a held arrow keeps going" {
  set_time_limit(120s)
  tab = open_game()
  build_tiny(tab)
  fly_and_edit(tab, "w l")
  tab.click(square(7, 5))
  hold(tab, "z", 3)
  expect drafted(tab) == tiny_drafted()
  expect test_landing(tab) == "Test landing: 1 tug"
  tab.press("z")
  expect drafted(tab) == "....... ....... ..*.*.. ....... ......."
  hold(tab, "left", 2)
  expect tab.is_focused(square(4, 5))
}

// All that a key could change.
fn everything_in(tab: BrowserTab) -> List<Text> {
  tab.stored_keys(:local).filter_map(key => tab.stored(:local, key)) + [tab.screen()]
}

// The keys come from the page's own lists, so one that's added later is tried too.
test "on every screen, no key but an arrow does more for being held" {
  set_time_limit(120s)
  tab = open_game()
  screen = each("play", "workshop", "test flight")
  if screen != "play" { build_tiny(tab) }
  if screen == "test flight" { tab.click("Test flight") }
  listed = if screen == "workshop" {
    workshop_commands.map(command => "{command.keys}")
  } else {
    commands.map(command => "{command.keys}")
  }

  for key in listed.filter(key => Direction.from_name(key) is none) + ["enter", "space"] {
    // This leaves more than one thing to undo.
    play(tab, if screen == "workshop" { "2 enter 8 enter 2" } else { "r a d" })
    tab.key_down(key)
    wait(200ms)
    pressed = everything_in(tab)
    for _ in 0..3 { tab.key_repeat(key) }
    expect (key, everything_in(tab)) == (key, pressed)
    tab.key_up(key)
  }
}

test "a tug with nothing in the beam says so, and is free" {
  tab = open_game()
  play(tab, "down down w")
  expect status(tab) == "Nothing moved. There's no car under the hull." and score(tab) == "0 of 1"
}

test "a hint that's still being worked out doesn't outlast a tug, an undo or a restart" {
  tab = open_game()

  // `play` would wait for the hint.
  for key in ["a", "h", each("a", "z", "r")] { tab.press(key) }
  wait(500ms)
  expect tab.count(css(".hinted")) == 0 and status(tab).ends_with("under the hull.")
}
