// The lot that's being built.
import ../puzzles/level { parse_solution }
import ../puzzles/solver { Move, Solution }
import ../rules/game { Game }
import ./homemade
import ./layout { Layout }
import ./written { Written }

// `name` is just as it was typed. `landing` is the shortest since the layout last changed.
pub type Draft {
  pub readonly name: Text,
  pub readonly layout: Layout,
  pub readonly landing: Solution? = none,
}

pub fn Draft.new() -> Draft { Draft { name: "My lot", layout: Layout.empty() } }

pub fn Draft.change(edit self, name: Str, layout: Layout) {
  claim @name == name and @layout == layout
  claim if layout == old @layout { @landing == old @landing } else { @landing is none }

  if layout != @layout { @landing = none }
  @name = name
  @layout = layout
}

// A flight counts only if it began on this layout, which another tab may have changed meanwhile.
pub fn Draft.record(edit self, flight: Game) {
  spec counts = flight.has_landed
    and flight.ship == (old @layout).ship
    and flight.lot_after(0) == (old @layout).lot
  spec is_shortest = if old @landing is some(best) {
    flight.now.tugs < best.moves.size
  } else {
    true
  }

  claim @name == old @name and @layout == old @layout
  claim if counts and is_shortest {
    @landing is some(kept) and kept.moves.size == flight.now.tugs
  } else {
    @landing == old @landing
  }

  if not flight.has_landed or flight.ship != @layout.ship or flight.lot_after(0) != @layout.lot {
    return
  }

  if @landing is some(best) and best.moves.size <= flight.now.tugs { return }
  moves = flight.history.map(made => Move { spot: made.from.spot, direction: made.direction })
  @landing = Solution { moves, landing_spot: flight.now.spot }
}

// The test landing's count, which the workshop shows.
pub fn Draft.tugs(self) -> Int? { @landing?.moves.size }

pub fn Draft.written(self) -> Written { Written(@name, @layout, @landing) }

// A damaged landing is dropped, since it would keep out any true one that's longer.
pub fn Draft.read(stored: Written) -> Draft? {
  var draft = Draft { name: stored.name, layout: try stored.layout() }
  if parse_solution(stored.steps) is some(steps)
      and homemade.fly(draft.layout, steps) is some(flight) {
    draft.record(flight)
  }

  draft
}
