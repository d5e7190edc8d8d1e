import test_tabs
import ./driver { choose, open_game }

type Ear {}

Ear is Speaker {
  fn play(self, _sound: Sound) {}
}

test "sounds play unless they're muted" with test_tabs, Speaker = Ear {} {
  tab = open_game()
  tab.click("Tug left")
  expect Speaker.play.calls.map(call => call.args.sound) == [:tug]
  for label in ["Mute", "Tug up"] { tab.click(label) }
  expect Speaker.play.calls.map(call => call.args.sound) == [:tug]
  for label in ["Unmute", "Land"] { tab.click(label) }
  expect Speaker.play.calls.map(call => call.args.sound) == [:tug, :fanfare]
}

test "a refused landing honks just if cars are to blame, and Mute reaches another tab"
    with test_tabs, Speaker = Ear {} {
  (tab, other) = (open_game(), open_game())
  driver.play(tab, "l s down down l")
  expect Speaker.play.calls.map(call => call.args.sound) == [:honk, :thud, :glide, :glide, :thud]
  choose(tab, "Common Courtesy")
  tab.press("l")
  expect Speaker.play.calls[5..].map(call => call.args.sound) == [:honk]
  tab.click("Mute")
  expect other.is_visible("Unmute")
}
