import test_tabs { css }
import ./builder { build_tiny, test_fly }
import ./building/sample_layouts { overlong_name, tiny_rows, written_lot }
import ./driver {
  choose, choose_daily, heading, link_to, listed_lots, marked_lots, open_game, play, score, status,
  title,
}

with test_tabs

const refusal = "That link isn't a lot we can land."

test "a link opens ahead of the last lot, but only once" {
  set_time_limit(120s)
  tab = open_game()
  if each(true, false) { choose(tab, "Elbow Room") } else { choose_daily(tab) }
  play(tab, "w")
  tab.close()
  again = open_game(at: link_to(written_lot()))
  expect (heading(again), title(again), score(again)) == ("My lots", "Tiny", "0 of 1")
  expect again.address() == "/" and marked_lots(again).size == 1
  again.reload()
  expect heading(again) == "Lot 1 of 15" and listed_lots(again) == ["Tiny 0 of 3 stars"]
}

test "a link that's cut short, can't be landed, or has too wide a lot or too long a name changes nothing" {
  set_time_limit(120s)
  whole = written_lot(name: "Zoë & 駐車 #1?").fragment()
  address: Text = each(
    "/#{whole[..whole.size / 2]}",
    link_to(written_lot(steps: "1 1 down, 1 1 land")),
    link_to(written_lot(rows: tiny_rows.replace(" ", "...... ") + "------")),
    link_to(written_lot(steps: "9223372036854775807 1 up, 1 1 land")),
    link_to(written_lot(name: overlong_name)),
    "/#lot=%E9%",
  )
  tab = open_game(at: address)
  expect heading(tab) == "Lot 1 of 15" and tab.is_visible(refusal)
  expect listed_lots(tab).is_empty() and tab.stored_keys(:local).is_empty()
  tab.reload()
  expect not tab.is_visible(refusal)
}

test "a bad link still lets the page open on the Daily Special" {
  set_time_limit(120s)
  tab = open_game()
  choose_daily(tab)
  play(tab, "w")
  tab.close()
  again = open_game(at: "/#lot=x")
  expect heading(again) == "Daily Special"
    and score(again) == "1 of 6"
    and again.is_visible(refusal)
}

test "a link that's pasted over a dialog or a test flight shows its lot" {
  set_time_limit(120s)
  tab = open_game()
  play(tab, "a")
  build_tiny(tab)
  test_fly(tab, "w")
  tab.click(each("Lots", "Help"))
  tab.visit(link_to(written_lot()))
  expect (title(tab), score(tab), tab.count(css("dialog"))) == ("Tiny", "0 of 1", 0)
  expect marked_lots(tab) == ["1 First Contact 1 tug in"]
}

const big_link = "/#lot=eyJuYW1lIjogIkJpZyIsICJzaGlwIjogIm5pYmJsZXIiLCAicm93cyI6ICJhYmNkZWZnaGlqa2xcbm1ub3BxcnN0dXZ3eFxueXouLi4uLi4uLi4uXG4uLi4uLi4uLi4uLi5cbi4uLi4uLi4uLi4uLlxuLi4uLi4uLi4uLi4uXG4uLi4uLi4uLi4uLi5cbi4uLi4uLi4uLi4uLlxuLi4uLi4uLi4uLi4uXG4tLS1eLS0tLS0tLS0iLCAic3RlcHMiOiAiMCAxIGRvd24sIDAgMiBkb3duLCA1IDAgZG93biwgNiAwIGRvd24sIC0xIDEgZG93biwgNyA2IGxhbmQifQ"

// test/hint_time.mjs times the first of these hints.
test "a hint that gives up on a crowded lot asks for an undo, and hints then land it" {
  set_time_limit(120s)
  tab = open_game(at: big_link)
  play(tab, "up up s h")
  expect status(tab) == "Our navigator sees no way from here. Undo a tug, and ask again."
  play(tab, "z {"h s ".repeat(5)}h l")
  expect status(tab) == "Landed in 5 tugs, right on par."
}
