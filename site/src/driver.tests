// Helpers for the page tests, which find squares on the canvas and read their colors.
import test_tabs { BrowserTab, TestColor, css, open_blank_tab, wait }
import ./building/written { Written }
import ./rules/ship { Ship }

pub fn open_game(time_zone: Str = "UTC", at: Str = "/", browser: Str = "tab") -> BrowserTab {
  tab = open_blank_tab(browser)
  tab.set_time_zone(time_zone)
  tab.resize(1000, 712)
  tab.set_frame_rate(10)
  tab.visit(at)
  wait(2s)
  tab
}

// Sizes the window so that a larger lot's squares are where `pixel` looks for them.
pub fn fit_window(tab: BrowserTab, columns: Int, rows: Int) {
  tab.resize(440 + 80 * columns, 312 + 80 * rows)
  wait(2s)
}

// In the first window, a lot of 7 by 5 has squares of 80 pixels.
pub fn pixel(x: F64, y: F64) -> (F64, F64) { (52.0 + x * 80.0, 152.0 + y * 80.0) }

pub fn color(tab: BrowserTab, x: F64, y: F64) -> TestColor {
  (left, top) = pixel(x, y)
  tab.color_at(css("canvas"), left, top)
}

// Paint is brighter than the asphalt or the beam, and less yellow than dough or salt.
pub fn is_paint(shade: TestColor) -> Bool { max(shade.r, shade.b) > 170 and shade.b > shade.g - 12 }

// A square's middle may be a window or under the cockpit, so this looks toward its corners. It
// also looks between two, since the rope hides all four where it crosses itself.
pub fn has_car(tab: BrowserTab, x: F64, y: F64) -> Bool {
  points = [(0.25, 0.79), (0.75, 0.21), (0.25, 0.21), (0.75, 0.79), (0.5, 0.21)]
  has_paint = points.any(((dx, dy)) => is_paint(color(tab, x + dx, y + dy)))

  // The warning on a lamppost is as bright as paint.
  has_paint and badge(tab, x + 0.75, y + 0.75) == "none"
}

// Writes a lot's rows with a `#` for each square that passes a test, given its top left corner.
pub fn map_of(columns: Size, rows: Size, is_marked: fn(F64, F64) -> Bool) -> Text {
  var lines = List<Text>()
  for y in 0..rows {
    var line = ""
    for x in 0..columns {
      line.add(if is_marked(F64(x), F64(y)) { "#" } else { "." })
    }

    lines.push(line)
  }

  lines.join(" ")
}

// Reads the squares that have a car's paint off the canvas.
pub fn drawn_cars(tab: BrowserTab, columns: Size = 7, rows: Size = 5) -> Text {
  map_of(columns, rows, (x, y) => has_car(tab, x, y))
}

// Reads the beam off the canvas. Along each row, every bright edge leads into it or out of it.
pub fn drawn_beam(tab: BrowserTab, columns: Size = 7, rows: Size = 5) -> Text {
  var is_inside = false
  map_of(columns, rows, (x, y) => {
    if x == 0.0 { is_inside = false }

    // The ship may hide one part of an edge.
    if [0.25, 0.75].any(part => is_outline(color(tab, x, y + part))) { is_inside = not is_inside }
    is_inside
  })
}

// The outline is bright blue or green, and has less red than a pale car.
pub fn is_outline(shade: TestColor) -> Bool { shade.g > 200 and shade.r < 130 }

pub fn point(tab: BrowserTab, x: F64, y: F64) {
  (left, top) = pixel(x, y)
  tab.point_at(css("canvas"), left, top)
}

pub fn status(tab: BrowserTab) -> Text { tab.texts(css(".helm [role=status]")).join("") }

// Which lot is open, as in "Lot 2 of 15".
pub fn heading(tab: BrowserTab) -> Text { tab.texts(css(".briefing hgroup p")).join("") }

pub fn title(tab: BrowserTab) -> Text { tab.texts(css(".briefing h2")).join("") }

// The tugs so far and the par, as in "2 of 3".
pub fn score(tab: BrowserTab) -> Text { tab.texts(css(".briefing dd")).join(" of ") }

// The color of the round badge that's centered on a point, if there is one.
pub fn badge(tab: BrowserTab, x: F64, y: F64) -> Text {
  TestColor { r, g, b, .. } = color(tab, x - 0.145, y)
  match (r, g, b) {
    (255, 51, 85) => "red"
    (17, 163, 92) => "green"
    else => "none"
  }
}

pub fn choose(tab: BrowserTab, title: Str) {
  tab.click("Lots")
  tab.click(css(".lot > span", text: title))
}

pub fn choose_daily(tab: BrowserTab) {
  for label in ["Lots", "Play the Daily Special"] { tab.click(label) }
  wait(500ms)
}

// Looks in Lots for those with an unfinished game, as in "2 Elbow Room 1 tug in". The Daily
// Special's mark has no name before it.
pub fn marked_lots(tab: BrowserTab) -> List<Text> {
  tab.click("Lots")
  wait(200ms)
  marked = tab.texts(css(":has(> .tugs-in)"))
  tab.click("Close")
  marked
}

// Looks in Lots for My lots, as in "Tiny 1 tug in 0 of 3 stars".
pub fn listed_lots(tab: BrowserTab) -> List<Text> {
  tab.click("Lots")
  count = tab.count(css(".mine"))
  names = List.filled_by(count, i => tab.name_of(css("li:nth-child({i + 1}) > .mine")))
  tab.press("escape")
  names
}

pub fn link_to(lot: Written) -> Text { "/#{lot.fragment()}" }

// Gives the address in the link of the only one of My lots.
pub fn copy_link(tab: BrowserTab) -> Text {
  for label in ["Lots", "Copy link"] { tab.click(label) }
  tab.press("escape")
  link = tab.copied() else panic("nothing was copied")
  "/#{link.cut_text("/#").1 else ""}"
}

// Presses keys that are separated by spaces, and waits for each hint.
pub fn play(tab: BrowserTab, keys: Str) {
  for key in keys.split(' ') {
    tab.press(key)
    if key == "h" { wait(200ms) }
  }
}

// Does as the hints say, by the buttons, and lands. Gives their tugs, as in "up left".
pub fn follow_hints(tab: BrowserTab) -> Text {
  var directions = List<Text>()
  for _ in 0..20 {
    tab.click("Hint")
    wait(500ms)
    if tab.count(css(".hinted")) == 0 { break }
    direction = tab.name_of(css(".hinted")).replace("Tug ", "")
    expect status(tab) == "Hint: tug {direction} from here."
    tab.click(css(".hinted"))
    directions.push(direction)
  }

  tab.click("Land")
  directions.join(" ")
}

pub fn hold(tab: BrowserTab, key: Str, repeats: Int) {
  tab.key_down(key)
  for _ in 0..repeats { tab.key_repeat(key) }
  tab.key_up(key)
}

// Flies the ship out past the top left corner, where it hides nothing, and sizes the window so that
// a square is still 80 pixels. The view takes in the ship, so this gives how many squares the lot
// has moved from where `pixel` looks for it.
pub fn fly_away(tab: BrowserTab, ship: Ship, columns: Int, rows: Int) -> (F64, F64) {
  tab.set_reduced_motion(true)
  for _ in 0..8 { play(tab, "up left") }
  tab.resize(328 + 80 * (columns + ship.width), 104 + 80 * (rows + ship.height))
  wait(300ms)
  (F64(ship.width) - 1.35, F64(ship.height) - 2.6)
}
