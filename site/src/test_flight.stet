// A game on the draft. It has no par, hint, score or kept game, and leaves the open lot's alone.
import ./drafting
import ./rules/game { Game }
import ./rules/maneuver { Maneuver }

// `counts` is whether it has landed, and that landing counts toward Save.
pub data Flight { game: Game, counts: Bool = false }

pub var flight: Flight? = none

pub live is_on = @flight is not none
pub live landing_counts = @flight?.counts == true

// Whether another tab has changed the layout that the flight began on.
pub live is_on_old_draft = @flight is some(flight) and not drafting.current.is_start_of(flight.game)

// Another tab's edit may cost a landing while it's still shown.
task lose_landing {
  run while @landing_counts and drafting.current.landing is none

  if edit @flight is some(flight) { flight.counts = false }
}

// Each flight begins on the draft as it is now.
pub fn begin() {
  layout = drafting.current.layout
  @flight = Flight { game: Game(layout.ship, layout.lot) }
}

pub fn end() { @flight = none }

// Returns false if that changes nothing.
pub fn make(maneuver: Maneuver) -> Bool {
  edit @flight is some(flight) and maneuver.make(edit flight.game)
}

// Returns false if the landing is refused.
pub fn land() -> Bool {
  var game = @flight?.game else return false
  if not game.land() { return false }
  @flight = Flight { game, counts: not @is_on_old_draft }
  drafting.record(game)
  true
}
