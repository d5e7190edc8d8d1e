import test_tabs
import ./driver { open_game }

type Ear {}

Ear is Speaker {
  fn play(self, _sound: Sound) {}
}

test "sounds play unless they're muted" with test_tabs, Speaker = Ear {} {
  tab = open_game()
  tab.click("Tug left")
  expect Speaker.play.calls.map(call => call.args.sound) == [:tug]
  for label in ["Mute", "Tug up"] { tab.click(label) }
  expect Speaker.play.calls.map(call => call.args.sound) == [:tug]
  for label in ["Unmute", "Land"] { tab.click(label) }
  expect Speaker.play.calls.map(call => call.args.sound) == [:tug, :fanfare]
}
