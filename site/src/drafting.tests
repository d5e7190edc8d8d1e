import test_tabs { BrowserTab, css }
import ./builder {
  build_tiny, drafted, fly_and_edit, needs_a_landing, open_workshop, put, test_fly, test_landing,
  tiny_drafted,
}
import ./building/sample_layouts { longest_name, overlong_name, tiny_rows }
import ./driver {
  copy_link, fly_away, heading, listed_lots, marked_lots, open_game, play, score, status, title,
}
import ./picture/reader { expect_drawn }
import ./rules/samples { lot_of }
import ./wording

with test_tabs

// Typing so long a name a key at a time would be slow.
fn paste_name(tab: BrowserTab, name: Str) {
  tab.type("Name", "")
  tab.paste("Name", name)
  expect tab.value("Name") == name
}

fn save_a_copy_of_lot_1(tab: BrowserTab) {
  open_workshop(tab)
  tab.click("Copy open lot")
  tab.type("Name", "First Contact")
  test_fly(tab, "a w l")
  tab.click("Save")
}

test "a lot is built, saved, and played from its link in another browser" {
  set_time_limit(120s)
  name = "Zoë & 駐車 #1?"
  tab = open_game()
  build_tiny(tab)
  tab.type("Name", name)
  tab.click("Save")
  expect status(tab) == needs_a_landing
  test_fly(tab, "w l")
  tab.press("enter")
  expect title(tab) == name and score(tab) == "0 of 1"
  expect listed_lots(tab) == ["{name} 0 of 3 stars"]

  friend = open_game(at: copy_link(tab), browser: "friend")
  open_workshop(tab)
  expect tab.value("Name") == name and drafted(tab) == tiny_drafted()
  tab.close()
  expect title(friend) == name and score(friend) == "0 of 1"
  shift = fly_away(friend, :nibbler, 7, 5)
  expect_drawn(friend, lot_of(tiny_rows), shift)
  play(friend, "h")
  expect status(friend) == "Hint: tug up from here."
  play(friend, "w l")
  expect status(friend) == "Landed in 1 tug, right on par."
  expect listed_lots(friend) == ["{name} 3 of 3 stars"]
  friend.click("Lots")
  expect friend.is_visible("0 of 45 stars")
}

test "Save refuses a lot with room, and needs a landing since the last edit in the ship's way" {
  set_time_limit(120s)
  tab = open_game()
  open_workshop(tab)
  put(tab, "Car, 1 square", [(3, 2)])
  test_fly(tab, "w l")
  expect status(tab) == "Landed in 1 tug."
  tab.click("Save")
  expect status(tab) == "There's already room to land."
  put(tab, "Lamppost", [(3, 3), (5, 3)])
  expect test_landing(tab) == "Test landing: 1 tug"
  put(tab, "Car, 1 square", [(5, 2)])
  tab.click("Save")
  expect status(tab) == needs_a_landing
  test_fly(tab, "w l")
  tab.click("Edit")
  tab.type("Name", " ")
  tab.click("Save")
  expect status(tab) == "A name needs 1 to 30 characters."
  tab.type("Name", "Tiny")
  tab.click("Save")
  expect (heading(tab), title(tab), score(tab)) == ("My lots", "Tiny", "0 of 1")
}

test "the workshop shows the shortest landing's count, which Save makes par if it's at most 50" {
  set_time_limit(120s)
  tab = open_game()
  build_tiny(tab)
  expect test_landing(tab) == "No test landing yet"
  fly_and_edit(tab, "{"w up s down ".repeat(25)}w l")
  tab.click("Save")
  expect test_landing(tab) == "Test landing: 51 tugs" and status(tab) == needs_a_landing
  for keys in ["w up a down l", "w up s down w l"] {
    fly_and_edit(tab, keys)
    expect test_landing(tab) == "Test landing: 2 tugs"
  }

  tab.click("Save")
  expect heading(tab) == "My lots" and score(tab) == "0 of 2"
}

test "Save refuses a name of 2,001 bytes, and one of 2,000 can be shared" {
  set_time_limit(120s)
  tab = open_game()
  build_tiny(tab)
  fly_and_edit(tab, "w l")
  paste_name(tab, overlong_name)
  tab.click("Save")
  expect status(tab) == "That name is too long." and tab.attribute("Name", "aria-invalid") == "true"
  expect listed_lots(tab).is_empty()
  paste_name(tab, longest_name)
  tab.click("Save")
  expect (heading(tab), title(tab)) == ("My lots", longest_name)
  expect title(open_game(at: copy_link(tab), browser: "friend")) == longest_name
}

test "the shortest landing sets par, and outlasts a refused edit and a reload, but not a costly undo" {
  set_time_limit(120s)
  tab = open_game()
  build_tiny(tab)
  test_fly(tab, "w l")
  tab.click("Edit")
  tab.click("Undo")
  put(tab, "Car, 1 square", [(3, 2)])
  tab.click("Save")
  expect status(tab) == needs_a_landing
  test_fly(tab, "w up s down w l r w up a down l r w up s down w l")
  tab.click("Edit")
  put(tab, "Lamppost", [(3, 3)])
  tab.reload()
  open_workshop(tab)
  tab.click("Save")
  expect heading(tab) == "My lots" and score(tab) == "0 of 2"
}

test "a copy of lot 1 with the same name has its own par, game and stars" {
  set_time_limit(120s)
  tab = open_game()
  save_a_copy_of_lot_1(tab)
  expect score(tab) == "0 of 2"
  play(tab, "a")
  tab.reload()
  expect heading(tab) == "My lots" and score(tab) == "1 of 2"
  expect marked_lots(tab) == ["First Contact 1 tug in"]
  play(tab, "r h")
  expect status(tab) == "Hint: tug left from here."
  play(tab, "w l")
  expect status(tab) == "Landed in 1 tug. That beats our own navigator!" and score(tab) == "1 of 2"
  tab.click("Lots")
  expect tab.name_of(css(".lot", showing: "First Contact")) == "1 First Contact 0 of 3 stars"
}

test "the same lot, built in another order, opens the one that's there" {
  set_time_limit(120s)
  other = open_game(browser: "other")
  open_workshop(other)
  put(other, "Car, 1 square", [(1, 5)])
  put(other, "Lamppost", [(5, 3), (3, 3)])
  put(other, "Car, 2 across", [(5, 2)])
  put(other, "Car, 1 square", [(3, 2), (1, 1)])
  other.type("Gate column", "7")
  other.type("Name", "Quick")
  test_fly(other, "w l")
  other.click("Save")
  expect title(other) == "Quick" and score(other) == "0 of 1"
  link = copy_link(other)
  other.close()

  tab = open_game()
  save_a_copy_of_lot_1(tab)
  driver.choose(tab, "Elbow Room")
  tab.visit(link)
  expect (heading(tab), title(tab), score(tab)) == ("My lots", "First Contact", "0 of 2")
  expect listed_lots(tab) == ["First Contact 0 of 3 stars"]
}

test "a lot can be built, played and shared in a browser that saves nothing" {
  set_time_limit(120s)
  tab = open_game()
  tab.set_storage_full(true)
  build_tiny(tab)
  test_fly(tab, "w l")
  tab.click("Save")
  expect tab.is_visible(wording.lot_not_stored) and score(tab) == "0 of 1"
  expect title(open_game(at: copy_link(tab), browser: "friend")) == "My lot"
}

test "random clicks in the workshop never break the page" {
  set_time_limit(120s)
  tab = open_game()
  tab.set_frame_rate(1)
  build_tiny(tab)
  tab.run_random_steps(60)
}
