import test_tabs { wait }
import ./driver { has_car, open_game }

with test_tabs

test "muting is remembered" {
  tab = open_game()
  tab.click("Mute")
  tab.reload()
  tab.click("Unmute")
  expect tab.is_visible("Mute")
}

test "with reduced motion, the cars stay where they were left" {
  tab = open_game()
  tab.set_reduced_motion(true)
  for label in ["Tug up", "Land"] { tab.click(label) }
  wait(3s)
  expect has_car(tab, 5.0, 0.0) and has_car(tab, 0.0, 4.0)
}

test "random clicks and reloads never break the page" {
  set_time_limit(120s)
  tab = open_game()
  tab.set_frame_rate(1)
  tab.run_random_steps(60)
}
