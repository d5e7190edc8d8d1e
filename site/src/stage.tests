import test_tabs { css, wait }
import ./driver {
  badge, choose, color, drawn_beam, drawn_cars, has_car, is_outline, open_game, pixel, play, point,
  status,
}

with test_tabs

test "the first lot's cars and the beam are drawn where the rules have them" {
  tab = open_game()
  expect drawn_cars(tab) == "#...... ..#.##. ....... ....... #......"
  expect drawn_beam(tab) == "....... ..#.##. .#.#.#. ..###.. ......."
}

test "a drag carries the ship by the point that was grabbed, until it's let go" {
  tab = open_game()
  point(tab, 1.5, 2.5)
  tab.pointer_down()
  point(tab, 2.3, 3.7)
  tab.pointer_up()
  point(tab, 0.5, 0.5)
  wait(1s)
  expect drawn_beam(tab) == "....... ....... ...#.## ..#.#.# ...###."
}

test "a click away from the ship calls it over" {
  tab = open_game()
  point(tab, 2.5, 0.5)
  tab.pointer_down()
  tab.pointer_up()
  wait(1s)
  expect drawn_beam(tab) == "#.#.#.. .###... ....... ....... ......."
}

test "with two fingers down, only the later one steers" {
  tab = open_game()
  (x, y) = pixel(3.5, 2.5)
  tab.finger_down(css("canvas"), x, y)
  tab.finger_down(css("canvas"), x + 80.0, y, finger: 2)
  tab.finger_move(css("canvas"), x, y - 80.0, finger: 2)
  tab.finger_move(css("canvas"), x, y + 160.0)
  wait(1s)
  expect drawn_beam(tab) == ".#.##.. #.#.#.. .###... ....... ......."
}

test "pointing at an arrow shows which cars would move, and which are stuck" {
  tab = open_game()
  tab.hover("Tug up")
  wait(200ms)
  expect [badge(tab, 2.5, 1.0), badge(tab, 5.0, 1.0), badge(tab, 0.5, 4.0)]
    == ["green", "green", "none"]
  tab.hover("Tug down")
  wait(200ms)
  expect [badge(tab, 2.5, 2.0), badge(tab, 5.0, 2.0), badge(tab, 2.5, 1.0)]
    == ["red", "red", "none"]
  tab.hover("Land")
  wait(200ms)
  expect badge(tab, 2.5, 2.0) == "none"
}

test "lampposts under the hull are counted and marked" {
  tab = open_game()
  point(tab, 3.5, 2.5)
  tab.pointer_down()
  point(tab, 4.5, 2.5)
  wait(1s)
  expect status(tab) == "1 car is under the hull. 2 lampposts are in the way."
  expect badge(tab, 2.75, 2.75) == "red" and badge(tab, 4.75, 2.75) == "red"
}

test "after a landing the cars drive away, and playing again brings them back" {
  tab = open_game()
  for label in ["Tug up", "Land"] { tab.click(label) }
  wait(600ms)
  expect drawn_cars(tab).starts_with("#.#.##. ")
  wait(6s)
  expect not has_car(tab, 0.0, 0.0) and not has_car(tab, 5.0, 0.0) and not has_car(tab, 0.0, 4.0)
  tab.click("Play again")
  wait(1s)
  expect drawn_cars(tab) == "#...... ..#.##. ....... ....... #......"
}

test "dots mark the squares that lead to the exit, and no others" {
  tab = open_game()
  choose(tab, "Common Courtesy")
  wait(2s)
  middles = [(0.5, 4.5), (1.5, 3.5), (6.5, 4.5), (0.5, 2.5), (6.5, 1.5)]
  expect middles.map(((x, y)) => color(tab, x, y).g > 180) == [true, true, true, false, false]
}

test "a forecast doesn't outlast a landing" {
  tab = open_game()
  tab.hover("Tug down")
  play(tab, "w l")
  tab.click("Play again")
  wait(1s)
  expect badge(tab, 2.5, 2.0) == "none"
}

test "the beam turns green when the ship may land" {
  tab = open_game()
  expect color(tab, 1.0, 2.5).g == 215
  tab.click("Tug up")
  wait(1s)
  expect color(tab, 1.0, 2.5).g == 255
}

test "a touch that's interrupted lets go of the ship" {
  tab = open_game()
  (x, y) = pixel(3.5, 2.5)
  tab.finger_down(css("canvas"), x, y)
  expect tab.count(css("canvas.dragging")) == 1
  tab.cancel_touch()
  expect tab.count(css("canvas.dragging")) == 0
}

test "on a dense screen, the picture and the pointer still agree" {
  set_time_limit(120s)
  tab = open_game()
  tab.resize(1000, 712, pixel_ratio: 2.0)
  wait(200ms)
  point(tab, 2.5, 0.5)
  tab.pointer_down()
  tab.pointer_up()
  wait(1s)
  expect tab.attribute(css("canvas"), "width") == "1328"
  expect drawn_beam(tab) == "#.#.#.. .###... ....... ....... ......."
}

test "tabbing to an arrow shows its forecast, until the focus leaves" {
  tab = open_game()
  tab.focus("Mute")
  for _ in 0..2 { tab.press("tab") }
  wait(200ms)
  expect tab.is_focused("Tug up") and badge(tab, 2.5, 1.0) == "green"
  tab.focus("Land")
  wait(200ms)
  expect badge(tab, 2.5, 1.0) == "none"
}

// The lot and the ship are 12.9 squares wide with their margins, and the canvas is 664 pixels.
test "a hint that flies over the fence keeps the whole ship in view" {
  set_time_limit(120s)
  tab = open_game()
  choose(tab, "Black Hole Friday")
  tab.press("h")
  wait(2s)
  scale = 664.0 / 12.9
  (left, top) = (0.6 * scale, 328.0 - 3.2 * scale)
  for (x, y) in [(5.0, 2.5), (12.0, 2.5), (12.0, 3.5)] {
    expect is_outline(tab.color_at(css("canvas"), left + x * scale, top + y * scale))
  }
}

test "the ship stays put under a resting pointer while the view moves" {
  set_time_limit(120s)
  tab = open_game()
  point(tab, 3.5, 2.5)
  tab.pointer_down()
  for x in [6.5, 6.51, 6.52] {
    point(tab, x, 2.5)
    wait(500ms)
    expect status(tab) == "1 car is under the hull. The ship hangs over the fence."
  }
}
