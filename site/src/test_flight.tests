// Test flights, alone and while another tab changes the draft.
import json
import random
import test_tabs { BrowserTab, css, wait }
import ./builder { build_tiny, open_workshop, put, test_fly, test_landing }
import ./building/draft { Draft }
import ./building/layout { Layout }
import ./building/sample_layouts { layout_of, tiny_rows }
import ./building/written { Written }
import ./driver { choose, drawn_cars, heading, marked_lots, open_game, play, score, status }
import ./rules/grid { Square }

with test_tabs

const not_counted = "The draft has changed, so this landing doesn't count."

test "a test flight has no par, hint, score or kept game, and the open lot's game waits" {
  set_time_limit(120s)
  tab = open_game()
  play(tab, "a a")
  kept = tab.stored(:local, "game/First Contact")
  build_tiny(tab)
  test_fly(tab, "a z d r h")
  expect (heading(tab), score(tab), status(tab)) == ("Test flight", "0", "1 car is under the hull.")
  expect not tab.is_visible("Hint")
  play(tab, "w")
  expect marked_lots(tab) == ["1 First Contact 2 tugs in"]
  play(tab, "l")
  expect status(tab) == "Landed in 1 tug." and tab.count(css(".stars")) == 0
  expect tab.stored_keys(:local) == ["draft", "game/First Contact", "last_open"]
  expect tab.stored(:local, "game/First Contact") == kept
  if each(true, false) {
    choose(tab, "First Contact")
  } else {
    tab.click("Edit")
    wait(600ms)
    tab.click("Leave")
  }

  expect score(tab) == "2 of 1" and tab.is_visible("Hint")
}

test "a landing on a draft that has changed doesn't count, and Fly again flies the new one" {
  set_time_limit(120s)
  (first, second) = (open_game(), open_game())
  build_tiny(first)
  first.click("Test flight")
  open_workshop(second)
  put(second, "Car, 1 square", [(7, 5)])
  play(first, "w l")
  expect status(first) == not_counted and test_landing(second) == "No test landing yet"
  expect ["Save", "Fly again", "Edit"].map(label => first.is_visible(label)) == [false, true, true]
  first.click("Fly again")
  wait(2s)
  expect drawn_cars(first) == "....... ..#.... ....... ....... ......#"
  play(first, "w l")
  expect status(first) == "Landed in 1 tug." and test_landing(second) == "Test landing: 1 tug"
  wait(600ms)
  first.click("Save")
  wait(2s)
  expect score(first) == "0 of 1" and drawn_cars(first) == "....... ..#.... ....... ....... ......#"
}

test "a flight plays on until Restart takes up the new draft, and a new name changes nothing" {
  set_time_limit(120s)
  (first, second) = (open_game(), open_game())
  build_tiny(first)
  test_fly(first, "a")
  open_workshop(second)
  put(second, "Car, 1 square", [(5, 2)])
  wait(1s)
  expect score(first) == "1" and drawn_cars(first) == "....... .#..... ....... ....... ......."
  first.press("r")
  expect score(first) == "0" and status(first) == "2 cars are under the hull."
  second.type("Name", "Renamed")
  play(first, "w l")
  expect status(first) == "Landed in 1 tug."
  first.click("Save")
  expect score(first) == "0 of 1"
}

// Tiny, and a change to each part of a layout. W and L land on all of them.
fn layouts() -> List<Layout> {
  tiny = layout_of(tiny_rows)
  [
    tiny,
    tiny.edited(:gate(0)),
    tiny.edited(:width(8)),
    tiny.edited(:height(6)),
    tiny.edited(:add_lamppost(Square(6, 4))),
    tiny.edited(:move(Square(2, 1), Square(4, 1))),
    Layout.empty(),
    Layout.empty().edited(:ship(:lopside)),
  ]
}

fn stored_draft(tab: BrowserTab) -> Draft {
  text = tab.stored(:local, "draft") else panic("Tiny was built")
  Draft.read(json.decode<Written>(text)) else panic("the page stores a sound draft")
}

// The page hears this as another tab's edit.
fn edit_elsewhere(tab: BrowserTab, name: Str, layout: Layout) {
  var edited = stored_draft(tab)
  edited.change(name, layout, :one_edit)
  tab.store(:local, "draft", json.encode(edited.written()))
}

test "whenever the draft is edited, Save is offered just for a landing that was flown on it" {
  set_time_limit(120s)
  var rng = random.new(each(1, 2, 3))
  tab = open_game()
  build_tiny(tab)
  tab.click("Test flight")
  choices = layouts()
  var began_on = choices[0], has_landed = false, counts = false
  for step in 0..80 {
    now = stored_draft(tab).layout
    match rng.below(8) {
      0 => edit_elsewhere(tab, "Step {step}", now)
      1 => edit_elsewhere(tab, "Tiny", began_on)
      2 | 3 => edit_elsewhere(tab, "Tiny", choices[rng.below(choices.size)])
      4 | 5 => {
        button = if has_landed { "Fly again" } else { "Restart" }
        expect tab.is_enabled(button) == (has_landed or began_on != now)
        if tab.is_enabled(button) { tab.press_in(button, "enter") } else { tab.press("r") }
        (began_on, has_landed) = (now, false)
      }
      else => if not has_landed {
        play(tab, "w l")
        (has_landed, counts) = (true, began_on == now)
        if counts { expect stored_draft(tab).landing is not none }
      }
    }

    // An edit may cost a landing that had counted, and then it doesn't come back.
    if stored_draft(tab).landing is none { counts = false }
    expect tab.is_visible("Save") == (has_landed and counts)
    expect (status(tab) == not_counted) == (has_landed and not counts)
  }
}
