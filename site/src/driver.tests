// Helpers for the page tests, which find squares on the canvas and read their colors.
import test_tabs { BrowserTab, TestColor, css, open_blank_tab, wait }

pub fn open_game() -> BrowserTab {
  tab = open_blank_tab()
  tab.resize(1000, 656)
  tab.set_frame_rate(10)
  tab.visit("/")
  wait(2s)
  tab
}

// In that window, a lot of 7 by 5 has squares of 80 pixels, and is centered from side to side.
pub fn pixel(tab: BrowserTab, x: F64, y: F64) -> (F64, F64) {
  (tab.bounding_box(css("canvas")).width / 2.0 + (x - 3.5) * 80.0, 152.0 + y * 80.0)
}

pub fn color(tab: BrowserTab, x: F64, y: F64) -> TestColor {
  (left, top) = pixel(tab, x, y)
  tab.color_at(css("canvas"), left, top)
}

// Reads a lot of 7 by 5 off the canvas, with a `#` for each square that has a car's paint.
pub fn drawn_cars(tab: BrowserTab) -> Text {
  var rows = List<Text>()
  for y in 0..5 {
    var row = ""
    for x in 0..7 {
      // A square's middle may be a window, so this looks where a car's side would be.
      sides = [color(tab, F64(x) + 0.5, F64(y) + 0.805), color(tab, F64(x) + 0.805, F64(y) + 0.5)]
      row.add(if sides.any(side => max(side.r, side.b) > 170) { "#" } else { "." })
    }

    rows.push(row)
  }

  rows.join(" ")
}
