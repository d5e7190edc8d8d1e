import random
import ../puzzles/campaign { levels }
import ../rules/grid { Square }
import ../rules/samples { random_car }
import ./layout { Edit }
import ./sample_layouts { layout_of, overlong_name, tiny_rows, written_lot }

// Links that have been sent must go on working, so this one is never to be changed.
test "a link in the first form opens" {
  fragment = "lot=eyJuYW1lIjoiVGlueSIsInNoaXAiOiJuaWJibGVyIiwicm93cyI6Ii4uLi4uLi5cbi4uYS4uLi5cbi4u"
    + "Ki4qLi5cbi4uLi4uLi5cbi4uLi4uLi5cbi0tLV4tLS0iLCJzdGVwcyI6IjEgMSB1cCwgMSAxIGxhbmQifQ"
  lot = from_fragment(fragment) else panic("the link was refused")
  expect lot.name == "Tiny" and lot.layout == layout_of(tiny_rows) and lot.level().par() == 1
}

// The lot is one of the fifteen, with whichever random edits leave its solution working.
test "a link gives back the same lot, name and solution" (typed: Text, seed: Int) {
  set_time_limit(120s)
  var rng = random.new(seed)
  puzzle = levels[rng.below(15)].puzzle
  name = if homemade.is_name(typed) { typed } else { "Zoë & 駐車 #1?" }
  var lot = Homemade(name, Layout(puzzle.ship, puzzle.lot.ground, puzzle.lot.cars), puzzle.solution)
  for _ in 0..4 {
    at = Square(rng.below(12), rng.below(9))
    car = random_car(at, edit rng)
    change =
      [Edit.width(at.x + 1), :height(at.y + 1), :add_lamppost(at), :add_car(car)][rng.below(4)]
    lot = Homemade(name, lot.layout.edited(change), lot.solution) catch _ { continue }
  }

  fragment = Written.of(lot).fragment()
  expect from_fragment(fragment) == lot
  expect fragment.bytes.all(c => c is 'a'..='z' | 'A'..='Z' | '0'..='9' | '-' | '_' | '=')
}

test "a link that's cut short anywhere is refused" {
  fragment = written_lot().fragment()
  for size in 0..fragment.size { expect from_fragment(fragment[..size]) is none }
}

test "a well-formed link is refused if the workshop couldn't save its lot" {
  lot = each(
    written_lot(steps: "1 1 down, 1 1 land"),
    written_lot(steps: ""),
    written_lot(name: ""),
    written_lot(name: overlong_name),
    written_lot(rows: tiny_rows.replace("*", ".")),
    written_lot(rows: tiny_rows.replace(" ", "...... ") + "------"),
    written_lot(rows: tiny_rows.replace("a...", "aaaa")),
  )
  expect from_fragment(lot.fragment()) is none
}
