import json
import test_tabs { BrowserTab, css, wait }
import ./builder {
  build_tiny, drafted, fly_and_edit, open_workshop, put, square, test_fly, test_landing,
  tiny_drafted,
}
import ./building/sample_layouts { largest_lot, longest_name, overlong_name, tiny_rows }
import ./building/written { Written }
import ./driver {
  copy_link, fly_away, heading, listed_lots, marked_lots, open_game, play, score, status, title,
}
import ./picture/reader { expect_drawn }
import ./rules/samples { lot_of }
import ./wording

with test_tabs

test "a test flight has no par, hint, score or kept game, and the open lot's game waits" {
  set_time_limit(120s)
  tab = open_game()
  play(tab, "a a")
  kept = tab.stored(:local, "game/First Contact")
  build_tiny(tab)
  test_fly(tab, "a z d r h")
  expect (heading(tab), score(tab), status(tab)) == ("Test flight", "0", "1 car is under the hull.")
  expect not tab.is_visible("Hint")
  play(tab, "w")
  expect marked_lots(tab) == ["1 First Contact 2 tugs in"]
  play(tab, "l")
  expect status(tab) == "Landed in 1 tug." and tab.count(css(".stars")) == 0
  expect tab.stored_keys(:local) == ["draft", "game/First Contact", "last_open"]
  expect tab.stored(:local, "game/First Contact") == kept
  if each(true, false) {
    driver.choose(tab, "First Contact")
  } else {
    tab.click("Edit")
    wait(600ms)
    tab.click("Leave")
  }

  expect score(tab) == "2 of 1" and tab.is_visible("Hint")
}

const needs_a_landing = "Land a test flight first, in at most 50 tugs."

test "a lot is built, saved, and played from its link in another browser" {
  set_time_limit(120s)
  name = "Zoë & 駐車 #1?"
  tab = open_game()
  build_tiny(tab)
  tab.type("Name", name)
  tab.click("Save")
  expect status(tab) == needs_a_landing
  test_fly(tab, "w l")
  tab.press("enter")
  expect title(tab) == name and score(tab) == "0 of 1"
  expect listed_lots(tab) == ["{name} 0 of 3 stars"]

  friend = open_game(at: copy_link(tab), browser: "friend")
  open_workshop(tab)
  expect tab.value("Name") == name and drafted(tab) == tiny_drafted()
  tab.close()
  expect title(friend) == name and score(friend) == "0 of 1"
  shift = fly_away(friend, :nibbler, 7, 5)
  expect_drawn(friend, lot_of(tiny_rows), shift)
  play(friend, "h")
  expect status(friend) == "Hint: tug up from here."
  play(friend, "w l")
  expect status(friend) == "Landed in 1 tug, right on par."
  expect listed_lots(friend) == ["{name} 3 of 3 stars"]
  friend.click("Lots")
  expect friend.is_visible("0 of 45 stars")
}

test "Save refuses a lot with room, and needs a landing since the last edit in the ship's way" {
  set_time_limit(120s)
  tab = open_game()
  open_workshop(tab)
  put(tab, "Car, 1 square", [(3, 2)])
  test_fly(tab, "w l")
  expect status(tab) == "Landed in 1 tug."
  tab.click("Save")
  expect status(tab) == "There's already room to land."
  put(tab, "Lamppost", [(3, 3), (5, 3)])
  expect test_landing(tab) == "Test landing: 1 tug"
  put(tab, "Car, 1 square", [(5, 2)])
  tab.click("Save")
  expect status(tab) == needs_a_landing
  test_fly(tab, "w l")
  tab.click("Edit")
  tab.type("Name", " ")
  tab.click("Save")
  expect status(tab) == "A name needs 1 to 30 characters."
  tab.type("Name", "Tiny")
  tab.click("Save")
  expect (heading(tab), title(tab), score(tab)) == ("My lots", "Tiny", "0 of 1")
}

test "the workshop shows the shortest landing's count, which Save makes par if it's at most 50" {
  set_time_limit(120s)
  tab = open_game()
  build_tiny(tab)
  expect test_landing(tab) == "No test landing yet"
  fly_and_edit(tab, "{"w up s down ".repeat(25)}w l")
  tab.click("Save")
  expect test_landing(tab) == "Test landing: 51 tugs" and status(tab) == needs_a_landing
  for keys in ["w up a down l", "w up s down w l"] {
    fly_and_edit(tab, keys)
    expect test_landing(tab) == "Test landing: 2 tugs"
  }

  tab.click("Save")
  expect heading(tab) == "My lots" and score(tab) == "0 of 2"
}

// Typing so long a name a key at a time would be slow.
fn paste_name(tab: BrowserTab, name: Str) {
  tab.type("Name", "")
  tab.paste("Name", name)
  expect tab.value("Name") == name
}

test "Save refuses a name of 2,001 bytes, and one of 2,000 can be shared" {
  set_time_limit(120s)
  tab = open_game()
  build_tiny(tab)
  fly_and_edit(tab, "w l")
  paste_name(tab, overlong_name)
  tab.click("Save")
  expect status(tab) == "That name is too long." and tab.attribute("Name", "aria-invalid") == "true"
  expect listed_lots(tab).is_empty()
  paste_name(tab, longest_name)
  tab.click("Save")
  expect (heading(tab), title(tab)) == ("My lots", longest_name)
  expect title(open_game(at: copy_link(tab), browser: "friend")) == longest_name
}

test "the shortest landing sets par, and outlasts a refused edit and a reload, but not a costly undo" {
  set_time_limit(120s)
  tab = open_game()
  build_tiny(tab)
  test_fly(tab, "w l")
  tab.click("Edit")
  tab.click("Undo")
  put(tab, "Car, 1 square", [(3, 2)])
  tab.click("Save")
  expect status(tab) == needs_a_landing
  test_fly(tab, "w up s down w l r w up a down l r w up s down w l")
  tab.click("Edit")
  put(tab, "Lamppost", [(3, 3)])
  tab.reload()
  open_workshop(tab)
  tab.click("Save")
  expect heading(tab) == "My lots" and score(tab) == "0 of 2"
}

fn save_a_copy_of_lot_1(tab: BrowserTab) {
  open_workshop(tab)
  tab.click("Copy open lot")
  tab.type("Name", "First Contact")
  test_fly(tab, "a w l")
  tab.click("Save")
}

test "a copy of lot 1 with the same name has its own par, game and stars" {
  set_time_limit(120s)
  tab = open_game()
  save_a_copy_of_lot_1(tab)
  expect score(tab) == "0 of 2"
  play(tab, "a")
  tab.reload()
  expect heading(tab) == "My lots" and score(tab) == "1 of 2"
  expect marked_lots(tab) == ["First Contact 1 tug in"]
  play(tab, "r h")
  expect status(tab) == "Hint: tug left from here."
  play(tab, "w l")
  expect status(tab) == "Landed in 1 tug. That beats our own navigator!" and score(tab) == "1 of 2"
  tab.click("Lots")
  expect tab.name_of(css(".lot", showing: "First Contact")) == "1 First Contact 0 of 3 stars"
}

test "the same lot, built in another order, opens the one that's there" {
  set_time_limit(120s)
  other = open_game(browser: "other")
  open_workshop(other)
  put(other, "Car, 1 square", [(1, 5)])
  put(other, "Lamppost", [(5, 3), (3, 3)])
  put(other, "Car, 2 across", [(5, 2)])
  put(other, "Car, 1 square", [(3, 2), (1, 1)])
  other.type("Gate column", "7")
  other.type("Name", "Quick")
  test_fly(other, "w l")
  other.click("Save")
  expect title(other) == "Quick" and score(other) == "0 of 1"
  link = copy_link(other)
  other.close()

  tab = open_game()
  save_a_copy_of_lot_1(tab)
  driver.choose(tab, "Elbow Room")
  tab.visit(link)
  expect (heading(tab), title(tab), score(tab)) == ("My lots", "First Contact", "0 of 2")
  expect listed_lots(tab) == ["First Contact 0 of 3 stars"]
}

test "a lot can be built, played and shared in a browser that saves nothing" {
  set_time_limit(120s)
  tab = open_game()
  tab.set_storage_full(true)
  build_tiny(tab)
  test_fly(tab, "w l")
  tab.click("Save")
  expect tab.is_visible(wording.lot_not_stored) and score(tab) == "0 of 1"
  expect title(open_game(at: copy_link(tab), browser: "friend")) == "My lot"
}

test "random clicks in the workshop never break the page" {
  set_time_limit(120s)
  tab = open_game()
  tab.set_frame_rate(1)
  build_tiny(tab)
  tab.run_random_steps(60)
}

const no_landing = "No test landing yet"
const one_tug = "Test landing: 1 tug"

fn land_tiny(keys: Str = "w l") -> BrowserTab {
  tab = open_game()
  build_tiny(tab)
  expect test_landing(tab) == no_landing
  fly_and_edit(tab, keys)
  expect test_landing(tab) == one_tug
  tab
}

test "finishing touches survive a reload, and go straight to Save and a link" {
  set_time_limit(120s)
  tab = land_tiny()
  put(tab, "Car, 1 square", [(7, 5)])
  put(tab, "Lamppost", [(1, 1)])
  tab.reload()
  open_workshop(tab)
  expect test_landing(tab) == one_tug
  tab.click("Save")
  expect heading(tab) == "My lots" and score(tab) == "0 of 1"

  friend = open_game(at: copy_link(tab), browser: "friend")
  tab.close()
  shift = fly_away(friend, :nibbler, 7, 5)
  expect_drawn(friend, lot_of("*...... ..a.... ..*.*.. ....... ......b ---^---"), shift)
  play(friend, "h")
  expect status(friend) == "Hint: tug up from here."
  play(friend, "w l")
  expect status(friend) == "Landed in 1 tug, right on par."
}

test "adding, moving, removing, the gate and Undo keep the landing, and a new width doesn't" {
  set_time_limit(120s)
  tab = land_tiny()
  put(tab, "Car, 1 square", [(7, 5)])
  expect test_landing(tab) == one_tug
  put(tab, "Move", [(7, 5), (1, 5)])
  expect test_landing(tab) == one_tug
  tab.type("Gate column", "6")
  expect test_landing(tab) == one_tug
  put(tab, "Remove", [(1, 5)])
  expect test_landing(tab) == one_tug
  tab.click("Undo")
  expect test_landing(tab) == one_tug and drafted(tab) == tiny_drafted(bottom: "#......")
  tab.type("Width", "8")
  expect test_landing(tab) == no_landing
}

test "a car with any square under the hull costs the landing, and Undo doesn't bring it back" {
  set_time_limit(120s)
  tab = land_tiny()
  put(tab, "Car, 1 square", [(5, 2)])
  expect test_landing(tab) == no_landing
  tab.click("Undo")
  expect test_landing(tab) == no_landing
  tab.click("Save")
  expect status(tab) == needs_a_landing
  fly_and_edit(tab, "w l")
  expect test_landing(tab) == one_tug
  put(tab, "Car, 2 across", [(1, 3)])
  expect test_landing(tab) == no_landing
}

test "a square that was only flown over is out of the way, and one at a tug isn't" {
  set_time_limit(120s)
  tab = land_tiny("right up w down left l")
  put(tab, "Car, 1 square", [(6, 4)])
  expect test_landing(tab) == one_tug
  put(tab, "Car, 1 square", [(7, 1)])
  expect test_landing(tab) == no_landing
}

test "two tabs share a landing that's kept, and a shorter one replaces it" {
  set_time_limit(120s)
  first = open_game()
  open_workshop(first)
  first.click("Copy open lot")
  fly_and_edit(first, "a w l")
  second = open_game()
  open_workshop(second)
  put(second, "Remove", [(1, 5)])
  expect drafted(first) == "#...... ..#.##. ..*.*.. ....... ......."
  for tab in [first, second] { expect test_landing(tab) == "Test landing: 2 tugs" }
  fly_and_edit(first, "w l")
  for tab in [first, second] { expect test_landing(tab) == one_tug }
  first.click("Save")
  expect heading(first) == "My lots" and score(first) == "0 of 1"
}

test "an edit after Save makes a second lot, and leaves the first as it was" {
  set_time_limit(120s)
  tab = land_tiny()
  tab.click("Save")
  open_workshop(tab)
  put(tab, "Car, 1 square", [(7, 5)])
  tab.click("Save")
  expect listed_lots(tab).size == 2
  for (place, bottom) in [(2, "......."), (1, "......#")] {
    tab.click("Lots")
    tab.click(css("li:nth-child({place}) > .mine"))
    expect score(tab) == "0 of 1"
    open_workshop(tab)
    tab.click("Copy open lot")
    expect drafted(tab) == tiny_drafted(bottom)
  }
}

test "a lamppost that blocks the tug costs the landing, though the hull was never over it" {
  set_time_limit(120s)
  tab = land_tiny()
  put(tab, "Lamppost", [(3, 1)])
  expect test_landing(tab) == no_landing
  for label in ["Undo", "Save"] { tab.click(label) }
  expect test_landing(tab) == no_landing and status(tab) == needs_a_landing
}

test "a reset, a copy or its undo costs the landing, even if all it changes is out of the way" {
  set_time_limit(120s)
  tab = open_game()
  open_workshop(tab)
  (button, keys, landed) =
    each(("Reset", "l", "Test landing: 0 tugs"), ("Copy open lot", "w l", one_tug))
  tab.click(button)
  put(tab, "Car, 1 square", [(6, 4)])
  fly_and_edit(tab, keys)
  expect test_landing(tab) == landed
  tab.click(button)
  expect test_landing(tab) == no_landing
  fly_and_edit(tab, keys)

  // These change only the name.
  tab.type("Name", "Mine")
  for label in [button, "Undo", "Undo"] { tab.click(label) }
  expect test_landing(tab) == landed
  tab.click("Undo")
  expect test_landing(tab) == no_landing and tab.name_of(square(6, 4)).ends_with("car, 1 square")
}

test "the largest draft keeps its 50 tugs through an edit, and is saved under the longest name" {
  set_time_limit(120s)
  tab = open_game()
  tab.store(:local, "draft", json.encode(Written { ..largest_lot(), name: longest_name }))
  open_workshop(tab)
  put(tab, "Lamppost", [(12, 9)])
  expect test_landing(tab) == "Test landing: 50 tugs"
  tab.click("Save")
  expect (title(tab), score(tab)) == (longest_name, "0 of 50")
}
