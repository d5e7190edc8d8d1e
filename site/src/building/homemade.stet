// A lot that a player has built. There's one way to make one, which plays its solution, so a lot
// from a link or from storage has passed the same tests as one from the workshop.
import unicode
import ../puzzles/level { Level }
import ../puzzles/puzzle { Puzzle }
import ../rules/game { Game }
import ../rules/grid { Square }
import ../rules/landing
import ../rules/lot { Lot }
import ../rules/moves { Solution }
import ../rules/ship { Ship }
import ./layout { Layout }

const max_name_length = 30
const max_name_bytes = 2000
const max_par = 50

pub table Flaw | reason: Str {
  room_to_land | "There's already room to land."
  no_landing   | "Land a test flight first, in at most 50 tugs."
  bad_name     | "A name needs 1 to 30 characters."
  long_name    | "That name is too long."
}

pub type Homemade {
  pub readonly name: Text,
  pub readonly layout: Layout,
  pub readonly solution: Solution,
  // Game's own claims say that the rules lead from its start to its landing, in the tugs it counts.
  flown: Frozen<Game>,
}
  claim @name.size <= 2000
  claim 1 <= @solution.moves.size <= 50
  claim @flown.ship == @layout.ship and @flown.lot_after(0) == @layout.lot
  claim @flown.has_landed and @flown.now.tugs == @solution.moves.size
  claim not can_land_at_once(@layout.ship, @layout.lot)
  // This is what the claims about hints ask of a lot.
  claim @solution.ends_in_landing(@layout.ship, @layout.lot)

spec fn can_land_at_once(ship: Ship, lot: Lot) -> Bool {
  any spot: Square { can_land_at(ship, lot, spot) }
}

spec fn can_land_at(ship: Ship, lot: Lot, spot: Square) -> Bool {
  ship.hull_at(spot) returns _ and landing.may_land(lot, ship.hull_at(spot))
}

pub fn Homemade.new(typed_name: Str, layout: Layout, flight: Solution?) -> Homemade fails Flaw {
  claim if succeeds { result.layout == layout and flight == result.solution }

  if has_room(layout) { fail Flaw.room_to_land }
  solution = flight else fail Flaw.no_landing
  if solution.moves.size > max_par { fail Flaw.no_landing }
  flown = solution.fly(layout.ship, layout.lot) else fail Flaw.no_landing
  Homemade { name: name_from(typed_name), layout, solution, flown: Frozen.of(flown) }
}

// The workshop's field can't hold a line break, so a link's name mustn't either.
fn name_from(typed: Str) -> Text fails Flaw {
  name = unicode.trim(typed)
  if name.has('\n') or name.has('\r') { fail Flaw.bad_name }
  if not (1 <= unicode.grapheme_count(name) <= max_name_length) { fail Flaw.bad_name }

  // One character can carry any number of accents.
  if name.size > max_name_bytes { fail Flaw.long_name }
  name
}

pub fn is_name(typed: Str) -> Bool {
  _ = name_from(typed) catch _ { return false }
  true
}

// A ship that lands has the end of its rope on some square of the lot, so this tries each.
fn has_room(layout: Layout) -> Bool {
  claim result == can_land_at_once(layout.ship, layout.lot)

  end = layout.ship.rope()[0]
  squares = layout.lot.ground.squares()
  for tried, square in squares {
    invariant every spot: Square {
      if can_land_at(layout.ship, layout.lot, spot) {
        not squares[..tried].has(layout.ship.hull_at(spot)[0])
      }
    }

    under = Square(square.x - end.x, square.y - end.y)
    if landing.judge(layout.lot, layout.ship.hull_at(under)) is :clear {
      prove can_land_at(layout.ship, layout.lot, under)
      return true
    }
  }

  false
}

pub fn Homemade.level(self) -> Level {
  claim result.puzzle.ship == @flown.ship and result.puzzle.lot == @flown.lot_after(0)
  claim result.par() == @flown.now.tugs
  claim not can_land_at_once(result.puzzle.ship, result.puzzle.lot)
  claim result.puzzle.solution.ends_in_landing(result.puzzle.ship, result.puzzle.lot)

  Level {
    kind: :homemade,
    id: @layout.id(),
    title: @name,
    message: "An Earthling laid this one out by hand. We are assured that it can be done.",
    puzzle: Puzzle { ship: @layout.ship, lot: @layout.lot, solution: @solution },
  }
}
