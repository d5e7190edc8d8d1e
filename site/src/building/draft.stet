// The lot that's being built.
import ../rules/car { Car }
import ../rules/game { Game }
import ../rules/grid { Square }
import ../rules/moves { Solution, moves_of, parse_solution }
import ../rules/tug { is_caught }
import ./homemade { Homemade }
import ./layout { Layout }
import ./written { Written }

// `name` is just as it was typed. `landing` is the shortest since an edit last cost one.
pub type Draft {
  pub readonly name: Text,
  pub readonly layout: Layout,
  pub readonly landing: Solution? = none,
}

pub fn Draft.new() -> Draft { Draft { name: "My lot", layout: Layout.empty() } }

// A reset or a copy replaces the whole lot, however little that changes.
pub type Scope = one_edit | whole_lot

pub fn Draft.change(edit self, name: Str, layout: Layout, scope: Scope) {
  claim @name == name and @layout == layout
  claim if layout == old @layout { @landing == old @landing }

  // An edit can't alter a landing, or bring one back.
  claim @landing is none or @landing == old @landing
  claim if layout != old @layout and old @landing is some(flight) {
    (@landing is not none)
      == (scope is :one_edit
        and differs_only_out_of_the_way(old @layout, layout, flight)
        and flight.fly(layout.ship, layout.lot) is not none)
  }

  // Whatever the edit, the builder is never left with a flight that it has spoiled.
  claim if layout != old @layout and @landing is some(kept) {
    kept.ends_in_landing(layout.ship, layout.lot)
  }

  if layout != @layout and not (scope is :one_edit and @landing_outlasts(layout)) {
    @landing = none
  }

  @name = name
  @layout = layout
}

spec fn differs_only_out_of_the_way(before: Layout, after: Layout, flight: Solution) -> Bool {
  before.ship == after.ship
    and before.lot.ground.width == after.lot.ground.width
    and before.lot.ground.height == after.lot.ground.height
    and every move in flight.moves { is_same_under(before, after, before.ship.hull_at(move.spot)) }
    and is_same_under(before, after, before.ship.hull_at(flight.landing_spot))
}

spec fn is_same_under(before: Layout, after: Layout, hull: [Square]) -> Bool {
  every car: Car {
    if car.is_under(hull) { before.lot.cars.has(car) == after.lot.cars.has(car) }
  }
    and every square in hull {
      before.lot.ground.lampposts.has(square) == after.lot.ground.lampposts.has(square)
    }
}

// An edit that's out of the ship's way can still block a tugged car or box one in, and Save
// mustn't be promised a par that can't be made. So the flight is flown again.
fn Draft.landing_outlasts(self, edited: Layout) -> Bool {
  flight = @landing else return false
  is_out_of_the_way(@layout, edited, flight) and flight.fly(edited.ship, edited.lot) is not none
}

fn is_out_of_the_way(before: Layout, after: Layout, flight: Solution) -> Bool {
  claim result == differs_only_out_of_the_way(before, after, flight)

  (was, now) = (before.lot.ground, after.lot.ground)
  before.ship == after.ship
    and (was.width, was.height) == (now.width, now.height)
    and flight.moves.all(move => edit_misses(before, after, before.ship.hull_at(move.spot)))
    and edit_misses(before, after, before.ship.hull_at(flight.landing_spot))
}

// A thing that has moved is one that's gone and one that's new, so both of its places count.
fn edit_misses(before: Layout, after: Layout, hull: [Square]) -> Bool {
  claim result == is_same_under(before, after, hull)

  cars = in_just_one(before.lot.cars, after.lot.cars)
  posts = in_just_one(before.lot.ground.lampposts, after.lot.ground.lampposts)
  not cars.any(car => is_caught(car, hull)) and not posts.any(post => hull.has(post))
}

fn in_just_one<T: Equal + Copy>(these: [T], those: [T]) -> List<T> {
  these.filter(thing => not those.has(thing)) + those.filter(thing => not these.has(thing))
}

pub fn Draft.is_start_of(self, flight: Game) -> Bool {
  flight.ship == @layout.ship and flight.lot_after(0) == @layout.lot
}

// A flight counts only if it began on this layout, which another tab may have changed meanwhile.
pub fn Draft.record(edit self, flight: Game) {
  spec counts = flight.has_landed
    and flight.ship == (old @layout).ship
    and flight.lot_after(0) == (old @layout).lot
  spec is_shortest = if old @landing is some(best) {
    flight.now.tugs < best.moves.size
  } else {
    true
  }

  claim @name == old @name and @layout == old @layout
  claim if counts and is_shortest {
    @landing is some(kept) and kept.moves.size == flight.now.tugs
  } else {
    @landing == old @landing
  }

  if not flight.has_landed or not @is_start_of(flight) { return }
  if @landing is some(best) and best.moves.size <= flight.now.tugs { return }
  @landing = Solution { moves: moves_of(flight), landing_spot: flight.now.spot }
}

// The test landing's count, which the workshop shows.
pub fn Draft.tugs(self) -> Int? { @landing?.moves.size }

pub proof fn the_count_that_is_shown_is_par(draft: Draft) {
  claim if Homemade(draft.name, draft.layout, draft.landing) returns saved {
    draft.tugs() == saved.level().par()
  }
}

pub fn Draft.written(self) -> Written { Written(@name, @layout, @landing) }

// A damaged landing is dropped, since it would keep out any true one that's longer.
pub fn Draft.read(stored: Written) -> Draft? {
  var draft = Draft { name: stored.name, layout: try stored.layout() }
  if parse_solution(stored.steps) is some(steps)
      and steps.fly(draft.layout.ship, draft.layout.lot) is some(flight) {
    draft.record(flight)
  }

  draft
}
