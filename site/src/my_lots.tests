import test_tabs { BrowserTab, css }
import ./building/sample_layouts { largest_lot, layout_of, overlong_name, tiny_rows, written_lot }
import ./driver {
  heading, link_to, listed_lots, marked_lots, open_game, play, score, status, title,
}

with test_tabs

// Receives Tiny, with a second car in one column of its bottom row.
fn receive(tab: BrowserTab, name: Str, column: Int) {
  bottom = ".".repeat(column) + "b" + ".".repeat(6 - column)
  tab.visit(link_to(written_lot(name, rows: tiny_rows.replace("....... -", "{bottom} -"))))
}

test "each lot has its own best and game, whatever its name" {
  set_time_limit(120s)
  name = each("First Contact", "2027-03-01")
  tab = open_game()
  receive(tab, name, 0)
  play(tab, "w l")
  receive(tab, name, 6)
  play(tab, "a")
  tab.reload()
  expect heading(tab) == "My lots" and score(tab) == "1 of 1"
  expect listed_lots(tab) == ["{name} 1 tug in 0 of 3 stars", "{name} 3 of 3 stars"]
  expect marked_lots(tab) == ["{name} 1 tug in"]
  tab.click("Lots")
  expect tab.is_visible("0 of 45 stars") and tab.count(css(".daily-best")) == 0
}

test "two tabs that add lots keep both, newest first" {
  set_time_limit(120s)
  (first, second) = (open_game(), open_game())
  receive(first, "One", 1)
  first.click("Lots")
  receive(second, "Two", 6)
  receive(second, "Three", 0)
  receive(second, "One again", 1)
  expect title(second) == "One" and first.texts(css(".mine bdi")) == ["Three", "Two", "One"]
}

test "a damaged lot costs no other, and is mended by adding it again" {
  set_time_limit(120s)
  tab = open_game()
  receive(tab, "Sound", 0)
  tab.visit(link_to(written_lot()))
  play(tab, "a")
  id = layout_of(tiny_rows).id()
  text = tab.stored(:local, id) else panic("the lot wasn't stored")
  damaged: Text = each(
    "nonsense",
    text.replace("up", "down"),
    text.replace("-^", "^-"),
    text.replace("Tiny", overlong_name),
  )
  tab.store(:local, id, damaged)
  tab.reload()
  expect heading(tab) == "Lot 1 of 15" and listed_lots(tab) == ["Sound 0 of 3 stars"]
  tab.visit(link_to(written_lot()))
  expect listed_lots(tab) == ["Tiny 1 tug in 0 of 3 stars", "Sound 0 of 3 stars"]
}

test "a lot with the highest rank there is doesn't stop another from being added" {
  set_time_limit(120s)
  tab = open_game()
  record = Stored { rank: each(Int.max_value(), 9_007_199_254_740_991), lot: written_lot() }
  tab.store(:local, layout_of(tiny_rows).id(), json.encode(record))
  receive(tab, "Sound", 0)
  tab.reload()
  expect listed_lots(tab).has("Sound 0 of 3 stars")
}

test "a lot that the browser refuses lasts for the visit, and is stored if it's added again" {
  set_time_limit(120s)
  tab = open_game()
  tab.set_storage_full(true)
  receive(tab, "Guest", 0)
  expect tab.is_visible(
    "This browser won't save that lot. You can play and share it for this visit."
  )
  play(tab, "w")
  expect listed_lots(tab) == ["Guest This visit only 1 tug in 0 of 3 stars"]
  tab.set_storage_full(false)
  receive(tab, "Another name", 0)
  tab.reload()
  expect listed_lots(tab) == ["Guest 0 of 3 stars"]
}

test "the largest lot opens from its link, among many like it" {
  set_time_limit(120s)
  tab = open_game()
  for rank in 1..=30 {
    lot = largest_lot(rank)
    tab.store(:local, lot.layout()?.id() else panic("it fits"), json.encode(Stored { rank, lot }))
  }

  tab.visit(link_to(largest_lot()))
  play(tab, "h")
  expect score(tab) == "0 of 50" and status(tab) == "Hint: tug down from here."
  tab.click("Lots")
  expect tab.count(css(".mine")) == 31 and link_to(largest_lot()).size < 1200
  expect tab.is_focused(css("li:first-child > .mine"))
}
