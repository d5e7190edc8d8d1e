// Helpers for the page tests, which work the workshop. Squares count from 1, as the page's do.
import test_tabs { BrowserTab, css, wait }
import ./driver { play }

pub const needs_a_landing = "Land a test flight first, in at most 50 tugs."

pub fn open_workshop(tab: BrowserTab) {
  for label in ["Lots", "Build a lot"] { tab.click(label) }
  wait(600ms)
}

pub fn square(column: Int, row: Int) -> Text { css("[aria-label^='Column {column}, row {row}:']") }

pub fn put(tab: BrowserTab, tool: Str, squares: [(Int, Int)]) {
  tab.click(tool)
  for (column, row) in squares { tab.click(square(column, row)) }
}

pub fn build_tiny(tab: BrowserTab) {
  open_workshop(tab)
  put(tab, "Lamppost", [(3, 3), (5, 3)])
  put(tab, "Car, 1 square", [(3, 2)])
}

// What `drafted` gives for Tiny, or for Tiny with another bottom row.
pub fn tiny_drafted(bottom: Str = ".......") -> Text { "....... ..#.... ..*.*.. ....... {bottom}" }

// As in "My lot, nibbler, 7, 5, 4".
pub fn settings(tab: BrowserTab) -> Text {
  ["Name", "Ship", "Width", "Height", "Gate column"].map(label => tab.value(label)).join(", ")
}

// Reads the draft's rows from its squares' names, with a `#` for a car and a `*` for a lamppost.
pub fn drafted(tab: BrowserTab) -> Text {
  rows = tab.count(css(".squares > div"))
  columns = tab.count(css(".squares button")) / rows
  var plan = ""
  for row in 1..=rows {
    for column in 1..=columns {
      name = tab.name_of(square(column, row))
      plan.add(
        if name.contains("car") { "#" } else if name.contains("lamppost") { "*" } else { "." }
      )
    }

    plan.add(" ")
  }

  plan.trim()
}

pub fn test_fly(tab: BrowserTab, keys: Str) {
  tab.click("Test flight")
  play(tab, keys)
  wait(600ms)
}

// Lands a test flight, and goes back to the workshop.
pub fn fly_and_edit(tab: BrowserTab, keys: Str) {
  test_fly(tab, keys)
  tab.click("Edit")
  wait(600ms)
}

// As in "Test landing: 2 tugs".
pub fn test_landing(tab: BrowserTab) -> Text { tab.texts(css(".test-landing")).join("") }

// Names the draft, saves it and so opens it.
pub fn save_as(tab: BrowserTab, name: Str) {
  tab.type("Name", name)
  tab.click("Save")
}

// Saves Tiny as One, with a par of 1, from a test landing.
pub fn save_one(tab: BrowserTab) {
  build_tiny(tab)
  tab.type("Name", "One")
  test_fly(tab, "w l")
  tab.click("Save")
}
