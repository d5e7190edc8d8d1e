import test_tabs { BrowserTab, css, wait }
import ./builder {
  drafted, open_workshop, put, save_as, save_one, test_fly, test_landing, tiny_drafted,
}
import ./building/sample_layouts { written_lot }
import ./driver {
  choose, copy_link, heading, link_to, listed_lots, marked_lots, open_game, play, score, title,
}

with test_tabs

test "a lot's link can be copied, even if the lot couldn't be stored" {
  set_time_limit(120s)
  tab = open_game()
  tab.set_storage_full(true)
  tab.visit(link_to(written_lot()))
  expect copy_link(tab) == link_to(written_lot()) and tab.is_visible("Link copied.")
  expect tab.copied()?.starts_with("http") == true
}

test "if copying is refused, the link is shown" with links.CopyPermit = links.LeftToBrowser {} {
  links.CopyPermit.may_copy.answer_next(false)
  tab = open_game(at: link_to(written_lot()))
  for label in ["Lots", "Copy link"] { tab.click(label) }
  expect tab.value(css(".my-lots input")).ends_with(link_to(written_lot()))
  expect tab.is_focused(css(".my-lots input")) and not tab.is_visible("Link copied.")
}

fn delete_the_lot(tab: BrowserTab, answer: Str = "Delete") {
  for label in ["Lots", "Delete"] { tab.click(label) }
  wait(600ms)
  tab.click(css(".confirm button", text: answer))
  tab.click("Close")
}

test "deleting a lot leaves other games alone, and its best comes back with it" {
  set_time_limit(120s)
  link = link_to(written_lot(name: "Zoë & 駐車 #1?"))
  tab = open_game()
  choose(tab, "Elbow Room")
  play(tab, "left left a")
  tab.visit(link)
  expect title(tab) == "Zoë & 駐車 #1?"
  play(tab, "w l")
  choose(tab, "Elbow Room")
  expect score(tab) == "1 of 2"
  delete_the_lot(tab)
  tab.reload()
  expect heading(tab) == "Lot 2 of 15" and score(tab) == "1 of 2" and listed_lots(tab).is_empty()
  tab.visit(link)
  expect listed_lots(tab) == ["Zoë & 駐車 #1? 3 of 3 stars"]
}

test "deleting the open lot asks first, drops its game, and opens the first unlanded lot" {
  set_time_limit(120s)
  tab = open_game()
  play(tab, "w l")
  tab.set_storage_full(each(false, true))
  tab.visit(link_to(written_lot()))
  play(tab, "a")
  delete_the_lot(tab, answer: "Cancel")
  expect title(tab) == "Tiny" and score(tab) == "1 of 1"
  delete_the_lot(tab)
  expect heading(tab) == "Lot 2 of 15" and listed_lots(tab).is_empty()
  tab.visit(link_to(written_lot()))
  expect score(tab) == "0 of 1"
}

test "a tab plays on if another deletes its lot, but keeps no game" {
  set_time_limit(120s)
  (playing, deleting) = (open_game(at: link_to(written_lot())), open_game())
  play(playing, "a")
  delete_the_lot(deleting)
  play(playing, "left w")
  expect title(playing) == "Tiny" and score(playing) == "2 of 1"
  expect playing.stored_keys(:local) == ["last_open"]
}

test "deleting one lot of three leaves the others, their marks and the open game" {
  set_time_limit(120s)
  tab = open_game()
  save_one(tab)
  play(tab, "a")
  for (name, column, keys) in [("Two", 7, "w l"), ("Three", 1, "a left a")] {
    open_workshop(tab)
    put(tab, "Car, 1 square", [(column, 5)])
    save_as(tab, name)
    play(tab, keys)
  }

  tab.click("Lots")
  tab.click(css("li:nth-child(2) > button", text: "Delete"))
  wait(600ms)
  expect tab.texts(css(".confirm h2")) == ["Delete “Two”?"]
  tab.click(css(".confirm button", text: "Delete"))
  expect tab.texts(css(".mine bdi, .mine .tugs-in")) == ["Three", "2 tugs in", "One", "1 tug in"]
  tab.click("Close")
  expect (title(tab), score(tab)) == ("Three", "2 of 1")
  tab.reload()
  expect (title(tab), score(tab)) == ("Three", "2 of 1")
  expect listed_lots(tab) == ["Three 2 tugs in 0 of 3 stars", "One 1 tug in 0 of 3 stars"]
}

test "deleting the open lot during a test flight ends the flight, and leaves the draft" {
  set_time_limit(120s)
  tab = open_game()
  save_one(tab)
  play(tab, "a")
  open_workshop(tab)
  test_fly(tab, "a left a")
  expect score(tab) == "2" and marked_lots(tab) == ["One 1 tug in"]
  delete_the_lot(tab)
  expect (heading(tab), score(tab)) == ("Lot 1 of 15", "0 of 1") and tab.is_visible("Hint")
  open_workshop(tab)
  expect drafted(tab) == tiny_drafted() and tab.value("Name") == "One"
  expect test_landing(tab) == "Test landing: 1 tug"
}
