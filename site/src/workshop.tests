import test_tabs { css, wait }
import ./builder { build_tiny, drafted, open_workshop, put, settings, square, tiny_drafted }
import ./driver { choose, choose_daily, heading, open_game, play, score, status }
import ./picture/reader { expect_drawn }
import ./puzzles/campaign { levels }

with test_tabs

const empty = "....... ....... ....... ....... ......."

test "edits that don't fit are refused, a reset can be undone, and the draft survives a reload" {
  set_time_limit(120s)
  tab = open_game()
  build_tiny(tab)
  put(tab, "Car, 2 across", [(2, 3)])
  expect status(tab) == "A car and a lamppost would overlap."
  put(tab, "Car, 3 down", [(1, 4)])
  expect status(tab) == "That would leave a car outside the fence."
  tab.type("Width", "8")
  put(tab, "Car, 1 square", [(8, 1)])
  expect status(tab) == "Choose the square where the car starts."
  tab.type("Width", "7")
  expect status(tab) == "That would leave a car outside the fence." and tab.value("Width") == "8"
  tab.click("Reset")
  expect settings(tab) == "My lot, nibbler, 7, 5, 4" and drafted(tab) == empty
  tab.click("Undo")
  tab.reload()
  open_workshop(tab)
  expect drafted(tab) == ".......# ..#..... ..*.*... ........ ........"
}

test "things are placed, moved and removed, and each edit is one undo" {
  set_time_limit(120s)
  tab = open_game()
  build_tiny(tab)
  put(tab, "Car, 3 across", [(1, 5)])
  put(tab, "Car, 2 down", [(7, 1)])
  put(tab, "Move", [(1, 1), (2, 5), (6, 4), (3, 3), (3, 2)])
  expect status(tab) == "A car and a lamppost would overlap."
  tab.click(square(1, 1))
  put(tab, "Remove", [(3, 2), (2, 2), (5, 3)])
  for (label, text) in [
    ("Name", "Bigger"), ("Ship", "Lopside"), ("Height", "6"), ("Gate column", "7"),
  ] {
    tab.type(label, text)
  }

  expect drafted(tab) == "*.....# ......# ....... ....### ....... ......."
  expect settings(tab) == "Bigger, lopside, 7, 6, 7"
  for _ in 0..10 { tab.click("Undo") }
  expect settings(tab) == "My lot, nibbler, 7, 5, 4" and drafted(tab) == tiny_drafted()
}

test "a copy is of the open lot's start, is drawn in full, and leaves its game alone" {
  set_time_limit(120s)
  tab = open_game()
  choose(tab, "A Bigger Bite")
  play(tab, "w")
  open_workshop(tab)
  play(tab, "a r")
  tab.click("Copy open lot")
  tab.resize(1080, 736)
  wait(300ms)
  expect_drawn(tab, levels[5].puzzle.lot)
  expect settings(tab) == "A Bigger Bite, lopside, 8, 6, 7"
  tab.click("Undo")
  expect drafted(tab) == empty and tab.is_disabled("Undo")
  tab.click("Leave")
  expect score(tab) == "1 of 2"
}

test "two tabs share the draft, and neither can undo the other's work" {
  set_time_limit(120s)
  (first, second) = (open_game(), open_game())
  build_tiny(first)
  open_workshop(second)
  put(second, "Lamppost", [(1, 1)])
  expect drafted(first) == "*{tiny_drafted()[1..]}" and first.is_disabled("Undo")
}

test "building goes on if the stored draft is damaged, or the browser refuses to save" {
  set_time_limit(120s)
  tab = open_game()
  tab.store(
    :local,
    "draft",
    each("nonsense", `{"name":"x","ship":"nibbler","rows":"?","steps":""}`),
  )
  tab.set_storage_full(true)
  build_tiny(tab)
  expect drafted(tab) == tiny_drafted()
}

test "another tab's renaming drops what Move has picked up, and clears Undo" {
  set_time_limit(120s)
  (first, second) = (open_game(), open_game())
  build_tiny(first)
  put(first, "Move", [(3, 2)])
  expect status(first) == "Choose the square to move it to."
  open_workshop(second)
  second.type("Name", "Renamed")
  expect status(first) == "Choose a car or a lamppost to move." and first.is_disabled("Undo")
  first.click(square(7, 5))
  expect drafted(first) == tiny_drafted()
}

test "the workshop waits for a Daily Special that's being reopened, and can then copy it" {
  set_time_limit(120s)
  tab = open_game()
  choose_daily(tab)
  play(tab, "w")
  tab.reload()
  tab.click("Lots")
  expect tab.count(css(".baking")) == 1 and tab.is_disabled("Build a lot")
  wait(500ms)
  tab.click("Build a lot")
  wait(600ms)
  tab.click("Copy open lot")
  expect settings(tab) == "2027-03-01, lopside, 9, 6, 6"
  expect drafted(tab) == "......##. ##..#..*# .###....# ...*..*.# .......#. ...#...#."
  tab.click("Leave")
  expect (heading(tab), score(tab)) == ("Daily Special", "1 of 6")
}
