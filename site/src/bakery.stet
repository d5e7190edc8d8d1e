// Gives the page its Daily Specials.
import locale
import time { Date }
import ./background
import ./puzzles/daily
import ./puzzles/level { Level }

// This goes by the player's own calendar.
pub fn today() -> Date {
  locale.local_date(Clock.now()) else panic("the clock is outside the calendar")
}

// This can take seconds. It gives none if the generator's script couldn't be loaded.
pub fn bake(take date: Date) -> Level? { await background.run(() => daily.level_for(date)) }
