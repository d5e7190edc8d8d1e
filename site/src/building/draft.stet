// The lot that's being built.
import ../puzzles/level { parse_solution }
import ../puzzles/solver { Move, Solution }
import ../rules/game { Game }
import ../rules/tug { is_caught }
import ./homemade
import ./layout { Layout }
import ./written { Written }

// `name` is just as it was typed. `landing` is the shortest since an edit last cost one.
pub type Draft {
  pub readonly name: Text,
  pub readonly layout: Layout,
  pub readonly landing: Solution? = none,
}

pub fn Draft.new() -> Draft { Draft { name: "My lot", layout: Layout.empty() } }

// A reset or a copy replaces the whole lot, however little that changes.
pub type Scope = one_edit | whole_lot

pub fn Draft.change(edit self, name: Str, layout: Layout, scope: Scope = :whole_lot) {
  claim @name == name and @layout == layout
  claim if layout == old @layout { @landing == old @landing }
  claim if layout != old @layout and scope is :whole_lot { @landing is none }

  if layout != @layout and not (scope is :one_edit and @landing_outlasts(layout)) {
    @landing = none
  }

  @name = name
  @layout = layout
}

// An edit that's out of the ship's way can still block a tugged car or box one in, and Save
// mustn't be promised a par that can't be made. So the flight is flown again.
fn Draft.landing_outlasts(self, edited: Layout) -> Bool {
  flight = @landing else return false
  is_out_of_the_way(@layout, edited, flight) and homemade.fly(edited, flight) is not none
}

// A thing that has moved is one that's gone and one that's new, so both of its places count.
fn is_out_of_the_way(before: Layout, after: Layout, flight: Solution) -> Bool {
  (was, now) = (before.lot.ground, after.lot.ground)
  if before.ship != after.ship or was.width != now.width or was.height != now.height {
    return false
  }

  cars = in_just_one(before.lot.cars, after.lot.cars)
  posts = in_just_one(was.lampposts, now.lampposts)
  spots = flight.moves.map(move => move.spot) + [flight.landing_spot]
  spots.all(spot => {
    hull = before.ship.hull_at(spot)
    not cars.any(car => is_caught(car, hull)) and not posts.any(post => hull.has(post))
  })
}

fn in_just_one<T: Equal + Copy>(these: [T], those: [T]) -> List<T> {
  these.filter(thing => not those.has(thing)) + those.filter(thing => not these.has(thing))
}

// A flight counts only if it began on this layout, which another tab may have changed meanwhile.
pub fn Draft.record(edit self, flight: Game) {
  spec counts = flight.has_landed
    and flight.ship == (old @layout).ship
    and flight.lot_after(0) == (old @layout).lot
  spec is_shortest = if old @landing is some(best) {
    flight.now.tugs < best.moves.size
  } else {
    true
  }

  claim @name == old @name and @layout == old @layout
  claim if counts and is_shortest {
    @landing is some(kept) and kept.moves.size == flight.now.tugs
  } else {
    @landing == old @landing
  }

  if not flight.has_landed or flight.ship != @layout.ship or flight.lot_after(0) != @layout.lot {
    return
  }

  if @landing is some(best) and best.moves.size <= flight.now.tugs { return }
  moves = flight.history.map(made => Move { spot: made.from.spot, direction: made.direction })
  @landing = Solution { moves, landing_spot: flight.now.spot }
}

// The test landing's count, which the workshop shows.
pub fn Draft.tugs(self) -> Int? { @landing?.moves.size }

pub fn Draft.written(self) -> Written { Written(@name, @layout, @landing) }

// A damaged landing is dropped, since it would keep out any true one that's longer.
pub fn Draft.read(stored: Written) -> Draft? {
  var draft = Draft { name: stored.name, layout: try stored.layout() }
  if parse_solution(stored.steps) is some(steps)
      and homemade.fly(draft.layout, steps) is some(flight) {
    draft.record(flight)
  }

  draft
}
