// How the page fits windows of all shapes, from 320 by 256 up.
import random
import test_tabs { BrowserTab, css, wait }
import ./builder { build_tiny, drafted, open_workshop, put, square, test_fly }
import ./driver { choose, open_game, status }

with test_tabs

// These lie on both sides of each size at which the style sheet changes the layout.
fn sizes() -> List<(Int, Int)> {
  var rng = random.new(1), found = List<(Int, Int)>()
  for width in [320, 400, 559, 560, 593, 800] {
    for height in [256, 320, 400, 558, 592, 593, 641] { found.push((width, height)) }
  }

  found + List.filled_by(20, _ => (rng.between(320, 900), rng.between(256, 700)))
}

fn open_screen(screen: Str) -> BrowserTab {
  tab = open_game()
  match screen {
    "play" => choose(tab, "Late-Night Shopping")
    "landed" => for label in ["Mute", "Tug up", "Land"] { tab.click(label) }
    "workshop" => open_workshop(tab)
    "Help" => tab.click("Help")
    else => {
      build_tiny(tab)
      tab.type("Name", "W".repeat(30))
      test_fly(tab, "w l")
      if screen == "Lots" {
        for label in ["Save", "Tug left", "Lots"] { tab.click(label) }
      }
    }
  }

  tab
}

fn expect_no_sideways_scroll(tab: BrowserTab, width: Int) {
  expect not tab.overflows_horizontally(css("html, dialog"))
  for control in tab.bounding_boxes(css("button, input, select")) {
    expect 0.0 <= control.x <= F64(width) - control.width
  }
}

test "in any window, the lot is large enough, and leaves room for every control" {
  set_time_limit(120s)
  screen = each("play", "landed", "workshop", "test landing")
  tab = open_screen(screen)
  for (width, height) in sizes() {
    tab.resize(width, height)
    canvas = tab.bounding_box(css("canvas"))
    expect min(canvas.width, canvas.height) >= 200.0
    expect_no_sideways_scroll(tab, width)
    controls = tab.bounding_boxes(css(":not(.squares > div) > :is(button, input, select)"))
    for i, control in controls {
      expect not control.overlaps(canvas) and not controls[..i].any(it => it.overlaps(control))
    }

    if screen == "workshop" {
      wait(200ms)
      corner = tab.bounding_box(square(7, 5))
      expect min(corner.width, corner.height) >= 24.0
    }

    // A finger on the lot doesn't scroll, so it needs some room elsewhere.
    lot = if screen == "workshop" { tab.bounding_box(css(".squares")) } else { canvas }
    expect max(F64(width) - lot.width, F64(height) - lot.height) >= 44.0
  }
}

test "in any window, a dialog needs no sideways scrolling" {
  set_time_limit(120s)
  tab = open_screen(each("Lots", "Help"))
  for (width, height) in sizes() {
    tab.resize(width, height)
    expect_no_sideways_scroll(tab, width)
  }
}

test "on a laptop the panel is beside the lot, and on a phone just when that's on its side" {
  tab = open_game()
  for (width, height, left, across) in [
    (1280, 760, 336.0, 944.0), (390, 800, 0.0, 390.0), (800, 380, 304.0, 440.0),
  ] {
    tab.resize(width, height)
    canvas = tab.bounding_box(css("canvas"))
    expect (canvas.x, canvas.width) == (left, across)
  }
}

// Swipes from the right edge, a few times at most, until a control is wholly in the window.
fn swipe_to(tab: BrowserTab, label: Str, width: F64, height: F64) -> Bool {
  for _ in 0..12 {
    control = tab.bounding_box(label)
    if -1.0 < control.y < height - control.height + 1.0 { return true }
    middle = height / 2.0 - tab.bounding_box(css("main")).y
    tab.finger_down(css("main"), width - 4.0, middle)
    tab.finger_move(css("main"), width - 4.0, middle + if control.y < 0.0 { 100.0 } else { -100.0 })
    tab.finger_up()
  }

  false
}

test "in the smallest window, a finger can scroll past the lot and back" {
  set_time_limit(120s)
  (screen, last) = each(("play", "Hint"), ("workshop", "Leave"))
  tab = open_screen(screen)
  tab.resize(320, 256)
  for label in [last, "Lots"] { expect swipe_to(tab, label, 320.0, 256.0) }
}

test "the game fits a phone that's held either way, and plays by touch" {
  tab = open_game()
  (width, height) = each((360, 680), (800, 390))
  tab.resize(width, height)
  wait(500ms)
  expect not tab.overflows_horizontally(css("html"))
  expect tab.bounding_box(css("main")).height <= F64(height)
  for label in ["Tug up", "Land"] { tab.tap(label) }
  expect status(tab) == "Landed in 1 tug, right on par."
}

test "a lot can be played and built in a small, wide window" {
  set_time_limit(120s)
  tab = open_game()
  (width, height) = each((390, 350), (360, 320), (320, 256), (480, 320), (500, 480))
  tab.resize(width, height)
  wait(300ms)
  canvas = tab.bounding_box(css("canvas"))
  expect min(canvas.width, canvas.height) >= 200.0
  expect not tab.overflows_horizontally(css("html"))
  for label in ["Tug up", "Land"] { tab.click(label) }
  expect status(tab) == "Landed in 1 tug, right on par."
  open_workshop(tab)
  corner = tab.bounding_box(square(7, 5))
  expect min(corner.width, corner.height) >= 24.0
  tab.click(square(7, 5))
  expect tab.name_of(square(7, 5)) == "Column 7, row 5: lamppost"
}

test "the four arrows stay apart, in the window and off the canvas, wherever the ship is" {
  set_time_limit(120s)
  (width, height) = each((1280, 760), (1000, 656), (390, 800), (800, 390))
  tab = open_game()
  tab.resize(width, height)
  choose(tab, "Black Hole Friday")
  lot = tab.bounding_box(css("canvas"))
  for (x, y) in [(0.5, 0.5), (0.01, 0.01), (0.99, 0.01), (0.01, 0.99), (0.99, 0.99)] {
    tab.point_at(css("canvas"), x * lot.width, y * lot.height)
    tab.pointer_down()
    tab.pointer_up()
    wait(200ms)
    boxes = ["up", "down", "left", "right"].map(side => tab.bounding_box("Tug {side}"))
    for i, a in boxes {
      expect lot.x <= a.x <= F64(width) - a.width and 0.0 <= a.y <= F64(height) - a.height
      expect a.x >= lot.x + lot.width or a.y >= lot.y + lot.height
      expect boxes[..i].all(b => max((a.x - b.x).abs(), (a.y - b.y).abs()) >= a.width)
    }
  }
}

test "the largest draft takes 26 cars, and fits a phone" {
  set_time_limit(120s)
  tab = open_game()
  open_workshop(tab)
  tab.type("Width", "12")
  tab.type("Height", "9")
  put(tab, "Car, 1 square", List.filled_by(27, i => (1 + i % 12, 1 + i / 12)))
  expect status(tab) == "A lot holds at most 26 cars."
  tab.resize(390, 800)
  wait(300ms)
  box = tab.bounding_box(css(".squares"))
  expect 0.0 < box.x < 390.0 - box.width and 0.0 < box.y < 800.0 - box.height
  expect tab.bounding_box(css("main")).height <= 800.0
    and not tab.overflows_horizontally(css("html"))
  for target in ["Lamppost", square(12, 9)] { tab.tap(target) }
  expect drafted(tab)
    == "############ ############ ##.......... {"............ ".repeat(5)}...........*"
}

test "the workshop fits a phone on its side" {
  tab = open_game()
  open_workshop(tab)
  tab.resize(800, 390)
  wait(300ms)
  last = tab.bounding_box("Leave")
  expect last.x + last.width < tab.bounding_box(css(".board")).x and last.y + last.height < 390.0
}

test "the test landing's count is on the screen, and covers no square" {
  set_time_limit(120s)
  tab = open_game()
  open_workshop(tab)
  tab.type("Height", "9")
  for (width, height) in [(1000, 712), (1366, 650), (390, 800), (800, 390)] {
    tab.resize(width, height)
    wait(300ms)
    (count, squares) = (tab.bounding_box(css(".test-landing")), tab.bounding_box(css(".squares")))
    expect squares.y + squares.height <= count.y or count.x + count.width <= squares.x
    expect 0.0 < count.y <= F64(height) - count.height
  }
}
