import test_tabs { css, wait }
import ./builder { open_workshop, square }
import ./driver { has_car, open_game, status }

with test_tabs

test "muting is remembered" {
  tab = open_game()
  tab.click("Mute")
  tab.reload()
  tab.click("Unmute")
  expect tab.is_visible("Mute")
}

test "the game fits a phone that's held either way, and plays by touch" {
  tab = open_game()
  (width, height) = each((360, 680), (800, 390))
  tab.resize(width, height)
  wait(500ms)
  expect not tab.overflows_horizontally(css("html"))
  expect tab.bounding_box(css("main")).height <= F64(height)
  for label in ["Tug up", "Land"] { tab.tap(label) }
  expect status(tab) == "Landed in 1 tug, right on par."
}

test "a lot can be played and built in a small, wide window" {
  set_time_limit(120s)
  tab = open_game()
  (width, height) = each((390, 350), (360, 320), (320, 256), (480, 320), (500, 480))
  tab.resize(width, height)
  wait(300ms)
  canvas = tab.bounding_box(css("canvas"))
  expect min(canvas.width, canvas.height) >= 200.0
  expect not tab.overflows_horizontally(css("html"))
  for label in ["Tug up", "Land"] { tab.click(label) }
  expect status(tab) == "Landed in 1 tug, right on par."
  open_workshop(tab)
  corner = tab.bounding_box(square(7, 5))
  expect min(corner.width, corner.height) >= 24.0
  tab.click(square(7, 5))
  expect tab.name_of(square(7, 5)) == "Column 7, row 5: lamppost"
}

test "with reduced motion, the cars stay where they were left" {
  tab = open_game()
  tab.set_reduced_motion(true)
  for label in ["Tug up", "Land"] { tab.click(label) }
  wait(3s)
  expect has_car(tab, 5.0, 0.0) and has_car(tab, 0.0, 4.0)
}

test "random clicks and reloads never break the page" {
  set_time_limit(120s)
  tab = open_game()
  tab.set_frame_rate(1)
  tab.run_random_steps(60)
}
