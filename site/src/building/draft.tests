import ../rules/car { Car, Length }
import ../rules/grid { Direction, Square }
import ./layout { Edit }
import ./sample_layouts { layout_of, tiny_rows, written_lot }

fn tiny_draft() -> Draft {
  var draft = Draft()
  draft.change("Tiny", layout_of(tiny_rows))
  draft
}

fn flight_by(tugs: [Direction]) -> Game {
  var game = Game(:nibbler, layout_of(tiny_rows).lot)
  for direction in tugs {
    car = game.now.lot.cars[0].first
    game.hover(Square(car.x - 1, car.y))
    expect game.tug(direction)
  }

  game.hover(Square(1, 1))
  _ = game.land()
  game
}

test "a draft keeps its shortest landing, and the first of a tie" {
  var draft = tiny_draft()
  draft.record(flight_by([]))
  expect draft.landing is none
  flights: List<List<Direction>> = [
    [:up, :left, :left],
    [:up, :right],
    [:up, :left],
    [:up, :down, :up],
  ]
  for tugs in flights { draft.record(flight_by(tugs)) }
  expect draft.written().steps == "1 1 up, 1 0 right, 1 1 land"
}

test "a landing outlasts a new name, but not a new lot, and counts for no other layout" {
  var draft = tiny_draft()
  draft.record(flight_by([:up]))
  draft.change("Tinier", layout_of(tiny_rows))
  expect draft.landing is not none and Draft.read(draft.written()) == draft
  draft.change("Tinier", draft.layout.edited(each(Edit.gate(2), :ship(:lopside))))
  expect draft.landing is none
  draft.record(flight_by([:up]))
  expect draft.landing is none
}

test "a stored landing that doesn't work is dropped, and the rest is kept" {
  expect Draft.read(written_lot(steps: "1 1 down, 1 1 land")) == tiny_draft()
}

fn across(x: Int, y: Int, length: Length = 1) -> Edit {
  :add_car(Car { first: Square(x, y), length, is_vertical: false })
}

// Gives the count that's left once some edits are made to a lot that has been landed.
fn tugs_after(edits: [Edit], rows: Str = tiny_rows, steps: Str = "1 1 up, 1 1 land") -> Int? {
  var draft = Draft.read(written_lot(rows: rows, steps: steps)) else panic("the plan is malformed")
  expect draft.landing is not none
  for change in edits {
    draft.change(copy draft.name, draft.layout.edited(change), :one_edit)
    expect Draft.read(draft.written()) == draft
  }

  draft.tugs()
}

test "an edit out of the ship's way keeps the landing, even in a hole or if it makes room" {
  change = each(
    across(6, 4),
    :add_lamppost(Square(3, 1)),
    :gate(0),
    :remove(Square(2, 2)),
    :move(Square(4, 2), Square(0, 0)),
  )
  expect tugs_after([change]) == 1
}

// The flight would still work after each of these.
test "an edit under the hull, or to the ship or the size, costs the landing" {
  rows = "....... ..a.b.. ..*.*.. ....... c...... ---^---"
  change = each(
    across(5, 1, length: 2),
    :remove(Square(4, 1)),
    :move(Square(4, 1), Square(6, 4)),
    :move(Square(0, 4), Square(5, 1)),
    :width(8),
    :height(6),
  )
  expect tugs_after([change], rows: rows) is none
  expect tugs_after([:ship(:lopside)], rows: rows) is none
}

test "the hull counts at each tug and at the landing, but not in between" {
  steps = "2 0 up, 1 1 land"
  expect tugs_after([across(5, 3)], steps: steps) == 1
  expect tugs_after([each(across(6, 0), :add_lamppost(Square(6, 0)))], steps: steps) is none

  // Car b is shunted away, so the hull is over a square of it only at the landing.
  rows = "....ab. .....b. ..*.*.. ....... ....... ---^---"
  expect tugs_after([:remove(Square(5, 0))], rows: rows, steps: "0 -1 right, 1 1 land") is none
}

test "an edit out of the ship's way costs the landing if it spoils the flight" {
  blocks_the_tug = Edit.add_lamppost(Square(2, 0))
  is_boxed_in = across(3, 1)
  expect tugs_after([blocks_the_tug]) is none
  expect tugs_after([:add_lamppost(Square(3, 0)), is_boxed_in]) is none
  expect tugs_after([:add_lamppost(Square(3, 4))]) is none
  expect tugs_after([:add_lamppost(Square(0, 4))]) == 1
  expect tugs_after([:add_lamppost(Square(0, 4)), :gate(0)]) is none
  expect tugs_after([blocks_the_tug, :remove(Square(2, 0))]) is none
}

test "a landing is lost, and not made shorter, if one of its tugs would move nothing" {
  rows = "....... ..a.... ..*.*.. ....... .b..... ---^---"
  steps = "-3 4 left, 1 1 up, 1 1 land"
  expect tugs_after([:gate(4)], rows: rows, steps: steps) == 2
  expect tugs_after([:add_lamppost(Square(0, 4))], rows: rows, steps: steps) is none
}
