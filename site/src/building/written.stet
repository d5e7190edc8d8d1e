// A player's lot as it's written down, in a link or in storage. Nothing in it is trusted.
import codec
import json { Json }
import ../rules/moves { Solution, parse_solution, write_solution }
import ../rules/plan
import ../rules/ship { Ship }
import ./homemade { Homemade }
import ./layout { Layout }

// `rows` and `steps` are written as they are for the fifteen. With no solution, `steps` is empty.
pub data Written { name: Text, ship: Ship, rows: Text, steps: Text }
pub Written is Json { is_saved = true }

pub fn Written.new(name: Str, layout: Layout, solution: Solution?) -> Written {
  steps = solution.map(write_solution) else ""
  Written { name, ship: layout.ship, rows: plan.write(layout.lot), steps }
}

pub fn Written.of(lot: Homemade) -> Written { Written(lot.name, lot.layout, copy lot.solution) }

pub fn Written.layout(self) -> Layout? {
  lot = try plan.parse(@rows)
  Layout(@ship, lot.ground, lot.cars) catch _ { return none }
}

// Gives none if the workshop couldn't have saved it.
pub fn Written.homemade(self) -> Homemade? {
  Homemade(@name, try @layout(), parse_solution(@steps)) catch _ { return none }
}

const fragment_prefix = "lot="

// The part of a link that follows its `#`, which a browser never sends to a server.
pub fn Written.fragment(self) -> Text { "{fragment_prefix}{codec.base64_url(json.encode(self))}" }

pub fn from_fragment(fragment: Str) -> Homemade? {
  bytes =
    try codec.from_base64_exact(try fragment.strip_prefix(fragment_prefix), codec.base64_url_safe)
  json.try_decode<Written>(try bytes.utf8())?.homemade()
}
