import test_tabs { css }
import ./driver { choose_daily, follow_hints, open_game, status }
import ./puzzles/campaign { levels }

with test_tabs

test "each saved score gives stars to its own lot, and play begins at the first without any" {
  tab = open_game()
  scores = `"First Contact":5,"Elbow Room":5,"Anchors Aweigh":2,"2027-03-01":1`
  tab.store(:local, "scores", `{"fewest_tugs":{` + scores + `}}`)
  tab.reload()
  expect tab.is_visible("Lot 3 of 15")
  tab.click("Lots")
  stars = [1, 2, 3, 4, 5].map(n => tab.count(css(".lot:nth-child({n}) .earned")))
  expect stars == [1, 2, 0, 3, 0] and tab.texts(css(".total")) == ["6 of 45 stars"]
}

test "two tabs that play at once keep each other's best scores" {
  set_time_limit(120s)
  (first, second) = (open_game(), open_game())
  for label in ["Tug left", "Tug up"] { first.click(label) }
  for label in ["Tug up", "Land", "Next lot", "Tug up", "Tug right", "Land"] { second.click(label) }
  first.click("Land")
  expect status(first) == "Landed in 2 tugs. It can be done in 1."
  expect first.stored(:local, "scores") == `{"fewest_tugs":{"First Contact":1,"Elbow Room":2}}`
}

test "a landing on the Daily Special can be seen after a reload" {
  set_time_limit(120s)
  tab = open_game()
  choose_daily(tab)
  _ = follow_hints(tab)
  tab.reload()
  tab.click("Lots")
  expect tab.is_visible("Your best today is 6 tugs.")
}

test "every lot that can be chosen shows its own best, and no other's" {
  set_time_limit(120s)
  (zone, fewest) = each(("UTC", "7 tugs"), ("Pacific/Honolulu", "1 tug"))
  tab = open_game(time_zone: zone)
  tab.click("Lots")
  expect tab.count(css(".daily-best")) == 0

  var scores = `"2027-02-28":1,"2027-03-01":7,"2027-03-02":4`
  for i, level in levels { scores.add(",\"{level.title}\":{level.par() + i % 5}") }
  tab.store(:local, "scores", `{"fewest_tugs":{` + scores + `}}`)
  for i, level in levels {
    expect tab.name_of(css(".lot", showing: level.title))
      .ends_with("{[3, 2, 2, 2, 1][i % 5]} of 3 stars")
  }

  expect tab.texts(css(".daily-best")) == ["Your best today is {fewest}."]
}

test "stars add up, and a worse landing doesn't replace a better one" {
  tab = open_game()
  for label in ["Tug up", "Land", "Next lot"] { tab.click(label) }
  roundabout = ["Tug up", "Tug down", "Tug right", "Land"]
  for label in roundabout { tab.click(label) }
  expect status(tab) == "Landed in 3 tugs. It can be done in 2."
  tab.click("Lots")
  expect tab.texts(css(".total")) == ["5 of 45 stars"]

  for label in ["Close", "Play again", "Tug up", "Tug right", "Land", "Play again"] {
    tab.click(label)
  }

  for label in roundabout { tab.click(label) }
  tab.reload()
  tab.click("Lots")
  expect tab.texts(css(".total")) == ["6 of 45 stars"] and tab.count(css(".lot .earned")) == 6
}

test "saved scores that can't be read don't stop the game" {
  tab = open_game()
  tab.store(:local, "scores", "not JSON")
  tab.reload()
  expect tab.is_visible("First Contact")
}
