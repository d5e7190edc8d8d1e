// Helpers for the page tests, which find squares on the canvas and read their colors.
import test_tabs { BrowserTab, TestColor, css, open_blank_tab, wait }

pub fn open_game() -> BrowserTab {
  tab = open_blank_tab()
  tab.resize(1000, 656)
  tab.set_frame_rate(10)
  tab.visit("/")
  wait(2s)
  tab
}

// In that window, a lot of 7 by 5 has squares of 80 pixels.
pub fn pixel(x: F64, y: F64) -> (F64, F64) { (52.0 + x * 80.0, 152.0 + y * 80.0) }

pub fn color(tab: BrowserTab, x: F64, y: F64) -> TestColor {
  (left, top) = pixel(x, y)
  tab.color_at(css("canvas"), left, top)
}

// Paint is brighter than the asphalt or the beam, and less yellow than dough or salt.
fn is_paint(shade: TestColor) -> Bool { max(shade.r, shade.b) > 170 and shade.b > shade.g - 12 }

// A square's middle may be a window or under the cockpit, so this looks toward its corners.
pub fn has_car(tab: BrowserTab, x: F64, y: F64) -> Bool {
  [(0.25, 0.79), (0.75, 0.21), (0.25, 0.21), (0.75, 0.79)].any(
    ((dx, dy)) => is_paint(color(tab, x + dx, y + dy))
  )
}

// Reads a lot of 7 by 5 off the canvas, with a `#` for each square that has a car's paint.
pub fn drawn_cars(tab: BrowserTab) -> Text {
  var rows = List<Text>()
  for y in 0..5 {
    var row = ""
    for x in 0..7 {
      row.add(if has_car(tab, F64(x), F64(y)) { "#" } else { "." })
    }

    rows.push(row)
  }

  rows.join(" ")
}

// Reads the beam off the canvas. Along each row, every bright edge leads into it or out of it.
pub fn drawn_beam(tab: BrowserTab) -> Text {
  var rows = List<Text>()
  for y in 0..5 {
    var row = "", is_inside = false
    for x in 0..7 {
      // The ship may hide one part of an edge.
      if [0.25, 0.75].any(part => color(tab, F64(x), F64(y) + part).g > 200) {
        is_inside = not is_inside
      }

      row.add(if is_inside { "#" } else { "." })
    }

    rows.push(row)
  }

  rows.join(" ")
}

pub fn point(tab: BrowserTab, x: F64, y: F64) {
  (left, top) = pixel(x, y)
  tab.point_at(css("canvas"), left, top)
}

pub fn status(tab: BrowserTab) -> Text { tab.texts(css(".helm [role=status]")).join("") }

// The tugs so far and the par, as in "2 of 3".
pub fn score(tab: BrowserTab) -> Text { tab.texts(css(".briefing dd")).join(" of ") }

// The color of the round badge that's centered on a point, if there is one.
pub fn badge(tab: BrowserTab, x: F64, y: F64) -> Text {
  TestColor { r, g, b, .. } = color(tab, x - 0.145, y)
  match (r, g, b) {
    (255, 51, 85) => "red"
    (17, 163, 92) => "green"
    else => "none"
  }
}

pub fn choose(tab: BrowserTab, title: Str) {
  tab.click("Lots")
  tab.click(css(".lot > span", text: title))
}
