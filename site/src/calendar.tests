// Helpers for the page tests, which set the clock and let days pass.
import test_tabs { BrowserTab, wait }

// The middle and the end of 2027-01-08 in UTC, in milliseconds.
pub const noon = 1_799_409_600_000
pub const midnight = 1_799_452_800_000

// A hidden tab draws no frames, so this is quick.
pub fn wait_a_day(tab: BrowserTab) {
  tab.hide()
  wait(24h)
  tab.show()
}
