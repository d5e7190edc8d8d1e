// Tries each screen in windows of all shapes, from 320 by 256 up.
import random
import test_tabs { BrowserTab, css, wait }
import ./builder { build_tiny, open_workshop, square, test_fly }
import ./driver { choose, open_game }

with test_tabs

// These lie on both sides of each size at which the style sheet changes the layout.
fn sizes() -> List<(Int, Int)> {
  var rng = random.new(1), found = List<(Int, Int)>()
  for width in [320, 400, 559, 560, 593, 800] {
    for height in [256, 320, 400, 558, 592, 593, 641] { found.push((width, height)) }
  }

  found + List.filled_by(20, _ => (rng.between(320, 900), rng.between(256, 700)))
}

fn open_screen(screen: Str) -> BrowserTab {
  tab = open_game()
  match screen {
    "play" => choose(tab, "Late-Night Shopping")
    "landed" => for label in ["Mute", "Tug up", "Land"] { tab.click(label) }
    "workshop" => open_workshop(tab)
    "Help" => tab.click("Help")
    else => {
      build_tiny(tab)
      tab.type("Name", "W".repeat(30))
      test_fly(tab, "w l")
      if screen == "Lots" {
        for label in ["Save", "Tug left", "Lots"] { tab.click(label) }
      }
    }
  }

  tab
}

fn expect_no_sideways_scroll(tab: BrowserTab, width: Int) {
  expect not tab.overflows_horizontally(css("html, dialog"))
  for control in tab.bounding_boxes(css("button, input, select")) {
    expect 0.0 <= control.x <= F64(width) - control.width
  }
}

test "in any window, the lot is large enough, and leaves room for every control" {
  set_time_limit(120s)
  screen = each("play", "landed", "workshop", "test landing")
  tab = open_screen(screen)
  for (width, height) in sizes() {
    tab.resize(width, height)
    canvas = tab.bounding_box(css("canvas"))
    expect min(canvas.width, canvas.height) >= 200.0
    expect_no_sideways_scroll(tab, width)
    controls = tab.bounding_boxes(css(":not(.squares > div) > :is(button, input, select)"))
    for i, control in controls {
      expect not control.overlaps(canvas) and not controls[..i].any(it => it.overlaps(control))
    }

    if screen == "workshop" {
      wait(200ms)
      corner = tab.bounding_box(square(7, 5))
      expect min(corner.width, corner.height) >= 24.0
    }

    // A finger on the lot doesn't scroll, so it needs some room elsewhere.
    lot = if screen == "workshop" { tab.bounding_box(css(".squares")) } else { canvas }
    expect max(F64(width) - lot.width, F64(height) - lot.height) >= 44.0
  }
}

test "in any window, a dialog needs no sideways scrolling" {
  set_time_limit(120s)
  tab = open_screen(each("Lots", "Help"))
  for (width, height) in sizes() {
    tab.resize(width, height)
    expect_no_sideways_scroll(tab, width)
  }
}

test "on a laptop the panel is beside the lot, and on a phone just when that's on its side" {
  tab = open_game()
  for (width, height, left, across) in [
    (1280, 760, 336.0, 944.0), (390, 800, 0.0, 390.0), (800, 380, 304.0, 440.0),
  ] {
    tab.resize(width, height)
    canvas = tab.bounding_box(css("canvas"))
    expect (canvas.x, canvas.width) == (left, across)
  }
}

// Swipes from the right edge, a few times at most, until a control is wholly in the window.
fn swipe_to(tab: BrowserTab, label: Str, width: F64, height: F64) -> Bool {
  for _ in 0..12 {
    control = tab.bounding_box(label)
    if -1.0 < control.y < height - control.height + 1.0 { return true }
    middle = height / 2.0 - tab.bounding_box(css("main")).y
    tab.finger_down(css("main"), width - 4.0, middle)
    tab.finger_move(css("main"), width - 4.0, middle + if control.y < 0.0 { 100.0 } else { -100.0 })
    tab.finger_up()
  }

  false
}

test "in the smallest window, a finger can scroll past the lot and back" {
  set_time_limit(120s)
  (screen, last) = each(("play", "Hint"), ("workshop", "Leave"))
  tab = open_screen(screen)
  tab.resize(320, 256)
  for label in [last, "Lots"] { expect swipe_to(tab, label, 320.0, 256.0) }
}
