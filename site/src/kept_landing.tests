// Which edits keep the test landing, as the page shows it.
import json
import test_tabs { BrowserTab, css }
import ./builder {
  build_tiny, drafted, fly_and_edit, needs_a_landing, open_workshop, put, square, test_landing,
  tiny_drafted,
}
import ./building/sample_layouts { largest_lot, longest_name }
import ./building/written { Written }
import ./driver { copy_link, fly_away, heading, listed_lots, open_game, play, score, status, title }
import ./picture/reader { expect_drawn }
import ./rules/samples { lot_of }

with test_tabs

const no_landing = "No test landing yet"
const one_tug = "Test landing: 1 tug"

fn land_tiny(keys: Str = "w l") -> BrowserTab {
  tab = open_game()
  build_tiny(tab)
  expect test_landing(tab) == no_landing
  fly_and_edit(tab, keys)
  expect test_landing(tab) == one_tug
  tab
}

test "finishing touches survive a reload, and go straight to Save and a link" {
  set_time_limit(120s)
  tab = land_tiny()
  put(tab, "Car, 1 square", [(7, 5)])
  put(tab, "Lamppost", [(1, 1)])
  tab.reload()
  open_workshop(tab)
  expect test_landing(tab) == one_tug
  tab.click("Save")
  expect heading(tab) == "My lots" and score(tab) == "0 of 1"

  friend = open_game(at: copy_link(tab), browser: "friend")
  tab.close()
  shift = fly_away(friend, :nibbler, 7, 5)
  expect_drawn(friend, lot_of("*...... ..a.... ..*.*.. ....... ......b ---^---"), shift)
  play(friend, "h")
  expect status(friend) == "Hint: tug up from here."
  play(friend, "w l")
  expect status(friend) == "Landed in 1 tug, right on par."
}

test "adding, moving, removing, the gate and Undo keep the landing, and a new width doesn't" {
  set_time_limit(120s)
  tab = land_tiny()
  put(tab, "Car, 1 square", [(7, 5)])
  expect test_landing(tab) == one_tug
  put(tab, "Move", [(7, 5), (1, 5)])
  expect test_landing(tab) == one_tug
  tab.type("Gate column", "6")
  expect test_landing(tab) == one_tug
  put(tab, "Remove", [(1, 5)])
  expect test_landing(tab) == one_tug
  tab.click("Undo")
  expect test_landing(tab) == one_tug and drafted(tab) == tiny_drafted(bottom: "#......")
  tab.type("Width", "8")
  expect test_landing(tab) == no_landing
}

test "a car with any square under the hull costs the landing, and Undo doesn't bring it back" {
  set_time_limit(120s)
  tab = land_tiny()
  put(tab, "Car, 1 square", [(5, 2)])
  expect test_landing(tab) == no_landing
  tab.click("Undo")
  expect test_landing(tab) == no_landing
  tab.click("Save")
  expect status(tab) == needs_a_landing
  fly_and_edit(tab, "w l")
  expect test_landing(tab) == one_tug
  put(tab, "Car, 2 across", [(1, 3)])
  expect test_landing(tab) == no_landing
}

test "a square that was only flown over is out of the way, and one at a tug isn't" {
  set_time_limit(120s)
  tab = land_tiny("right up w down left l")
  put(tab, "Car, 1 square", [(6, 4)])
  expect test_landing(tab) == one_tug
  put(tab, "Car, 1 square", [(7, 1)])
  expect test_landing(tab) == no_landing
}

test "two tabs share a landing that's kept, and a shorter one replaces it" {
  set_time_limit(120s)
  first = open_game()
  open_workshop(first)
  first.click("Copy open lot")
  fly_and_edit(first, "a w l")
  second = open_game()
  open_workshop(second)
  put(second, "Remove", [(1, 5)])
  expect drafted(first) == "#...... ..#.##. ..*.*.. ....... ......."
  for tab in [first, second] { expect test_landing(tab) == "Test landing: 2 tugs" }
  fly_and_edit(first, "w l")
  for tab in [first, second] { expect test_landing(tab) == one_tug }
  first.click("Save")
  expect heading(first) == "My lots" and score(first) == "0 of 1"
}

test "an edit after Save makes a second lot, and leaves the first as it was" {
  set_time_limit(120s)
  tab = land_tiny()
  tab.click("Save")
  open_workshop(tab)
  put(tab, "Car, 1 square", [(7, 5)])
  tab.click("Save")
  expect listed_lots(tab).size == 2
  for (place, bottom) in [(2, "......."), (1, "......#")] {
    tab.click("Lots")
    tab.click(css("li:nth-child({place}) > .mine"))
    expect score(tab) == "0 of 1"
    open_workshop(tab)
    tab.click("Copy open lot")
    expect drafted(tab) == tiny_drafted(bottom)
  }
}

test "a lamppost that blocks the tug costs the landing, though the hull was never over it" {
  set_time_limit(120s)
  tab = land_tiny()
  put(tab, "Lamppost", [(3, 1)])
  expect test_landing(tab) == no_landing
  for label in ["Undo", "Save"] { tab.click(label) }
  expect test_landing(tab) == no_landing and status(tab) == needs_a_landing
}

test "a reset, a copy or its undo costs the landing, even if all it changes is out of the way" {
  set_time_limit(120s)
  tab = open_game()
  open_workshop(tab)
  (button, keys, landed) =
    each(("Reset", "l", "Test landing: 0 tugs"), ("Copy open lot", "w l", one_tug))
  tab.click(button)
  put(tab, "Car, 1 square", [(6, 4)])
  fly_and_edit(tab, keys)
  expect test_landing(tab) == landed
  tab.click(button)
  expect test_landing(tab) == no_landing
  fly_and_edit(tab, keys)

  // These change only the name.
  tab.type("Name", "Mine")
  for label in [button, "Undo", "Undo"] { tab.click(label) }
  expect test_landing(tab) == landed
  tab.click("Undo")
  expect test_landing(tab) == no_landing and tab.name_of(square(6, 4)).ends_with("car, 1 square")
}

test "the largest draft keeps its 50 tugs through an edit, and is saved under the longest name" {
  set_time_limit(120s)
  tab = open_game()
  tab.store(:local, "draft", json.encode(Written { ..largest_lot(), name: longest_name }))
  open_workshop(tab)
  put(tab, "Lamppost", [(12, 9)])
  expect test_landing(tab) == "Test landing: 50 tugs"
  tab.click("Save")
  expect (title(tab), score(tab)) == (longest_name, "0 of 50")
}
