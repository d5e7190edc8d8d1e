import random
import ../puzzles/campaign { levels }
import ../puzzles/puzzle { Puzzle }
import ../rules/grid { Direction, Square }
import ../rules/lot { Lot }
import ../rules/samples { random_car, squares_of }
import ./homemade { Homemade }
import ./layout { Edit }
import ./sample_layouts { across, layout_of, tiny_rows, written_lot }

fn tiny_draft() -> Draft {
  var draft = Draft()
  draft.change("Tiny", layout_of(tiny_rows), :whole_lot)
  draft
}

fn flight_by(tugs: [Direction]) -> Game {
  var game = Game(:nibbler, layout_of(tiny_rows).lot)
  for direction in tugs {
    car = game.now.lot.cars[0].first
    game.hover(Square(car.x - 1, car.y))
    expect game.tug(direction)
  }

  game.hover(Square(1, 1))
  _ = game.land()
  game
}

test "a draft keeps its shortest landing, and the first of a tie" {
  var draft = tiny_draft()
  draft.record(flight_by([]))
  expect draft.landing is none
  flights: List<List<Direction>> = [
    [:up, :left, :left],
    [:up, :right],
    [:up, :left],
    [:up, :down, :up],
  ]
  for tugs in flights { draft.record(flight_by(tugs)) }
  expect draft.written().steps == "1 1 up, 1 0 right, 1 1 land"
}

test "a landing outlasts a new name, but not a new lot, and counts for no other layout" {
  var draft = tiny_draft()
  draft.record(flight_by([:up]))
  draft.change("Tinier", layout_of(tiny_rows), :whole_lot)
  expect draft.landing is not none and Draft.read(draft.written()) == draft
  draft.change("Tinier", draft.layout.edited(each(Edit.gate(2), :ship(:lopside))), :whole_lot)
  expect draft.landing is none
  draft.record(flight_by([:up]))
  expect draft.landing is none
}

test "a stored landing that doesn't work is dropped, and the rest is kept" {
  expect Draft.read(written_lot(steps: "1 1 down, 1 1 land")) == tiny_draft()
}

// Gives the count that's left once some edits are made to a lot that has been landed.
fn tugs_after(edits: [Edit], rows: Str = tiny_rows, steps: Str = "1 1 up, 1 1 land") -> Int? {
  var draft = Draft.read(written_lot(rows: rows, steps: steps)) else panic("the plan is malformed")
  expect draft.landing is not none
  for change in edits {
    draft.change(copy draft.name, draft.layout.edited(change), :one_edit)
    expect Draft.read(draft.written()) == draft
  }

  draft.tugs()
}

test "an edit out of the ship's way keeps the landing, even in a hole or if it makes room" {
  change = each(
    across(6, 4),
    :add_lamppost(Square(3, 1)),
    :gate(0),
    :remove(Square(2, 2)),
    :move(Square(4, 2), Square(0, 0)),
  )
  expect tugs_after([change]) == 1
}

test "an edit under the hull or to the size costs the landing, though the flight still works" {
  rows = "....... ..a.b.. ..*.*.. ....... c...... ---^---"
  change = each(
    Edit.remove(Square(2, 1)),
    :remove(Square(4, 1)),
    :move(Square(4, 1), Square(6, 4)),
    :width(8),
    :height(6),
  )
  expect tugs_after([change], rows: rows) is none
  flight = parse_solution("1 1 up, 1 1 land") else panic("the steps are malformed")
  expect flight.fly(:nibbler, layout_of(rows).edited(change).lot) is not none
}

expect tugs_after([:move(Square(2, 1), Square(4, 1))]) is none
expect tugs_after([across(5, 1, length: 2)]) is none
expect tugs_after([across(0, 4), :move(Square(0, 4), Square(4, 1))]) is none
expect tugs_after([:ship(:lopside)]) is none

test "the hull counts at each tug and at the landing, but not in between" {
  steps = "2 0 up, 1 1 land"
  expect tugs_after([across(5, 3)], steps: steps) == 1
  expect tugs_after([each(across(6, 0), :add_lamppost(Square(6, 0)))], steps: steps) is none

  // Car b is shunted away, so the hull is over a square of it only at the landing.
  rows = "....ab. .....b. ..*.*.. ....... ....... ---^---"
  expect tugs_after([:remove(Square(5, 0))], rows: rows, steps: "0 -1 right, 1 1 land") is none
}

test "an edit out of the ship's way costs the landing if it spoils the flight" {
  blocks_the_tug = Edit.add_lamppost(Square(2, 0))
  is_boxed_in = across(3, 1)
  expect tugs_after([blocks_the_tug]) is none
  expect tugs_after([:add_lamppost(Square(3, 0)), is_boxed_in]) is none
  expect tugs_after([:add_lamppost(Square(3, 4))]) is none
  expect tugs_after([:add_lamppost(Square(0, 4))]) == 1
  expect tugs_after([:add_lamppost(Square(0, 4)), :gate(0)]) is none
  expect tugs_after([blocks_the_tug, :remove(Square(2, 0))]) is none
}

test "a landing is lost, and not made shorter, if one of its tugs would move nothing" {
  rows = "....... ..a.... ..*.*.. ....... .b..... ---^---"
  steps = "-3 4 left, 1 1 up, 1 1 land"
  expect tugs_after([:gate(4)], rows: rows, steps: steps) == 2
  expect tugs_after([:add_lamppost(Square(0, 4))], rows: rows, steps: steps) is none
}

// The model goes by the edit itself, where the code compares two layouts.
fn squares_touched(lot: Lot, change: Edit) -> List<Square> {
  match change {
    :add_lamppost(at) => [at]
    :add_car(car) => squares_of(car)
    :remove(at) => thing_on(lot, at)
    :move(from, to) =>
      thing_on(lot, from).flat_map(s => [s, Square(s.x - from.x + to.x, s.y - from.y + to.y)])
    else => []
  }
}

fn thing_on(lot: Lot, at: Square) -> List<Square> {
  lot.cars.map(squares_of).first_where(squares => squares.has(at)) else [at]
}

// Plays a flight as the builder would, and gives the count if it lands.
fn tugs_to_land(layout: Layout, flight: Solution, edit under_hull: List<Square>) -> Int? {
  var game = Game(layout.ship, layout.lot)
  for move in flight.moves {
    game.hover(move.spot)
    under_hull.extend(game.hull())
    _ = game.tug(move.direction)
  }

  game.hover(flight.landing_spot)
  under_hull.extend(game.hull())
  if game.land() { game.now.tugs } else { none }
}

test "random edits and undos keep the landing just when a model does, and Save gives its count" (
  seed: Int,
) {
  set_time_limit(120s)
  var rng = random.new(seed)
  Puzzle { ship, lot, solution } = levels[rng.below(15)].puzzle
  var draft = Draft.read(Written("Copy", Layout(ship, lot.ground, lot.cars), solution))
    else panic("every lot fits the workshop")
  for _ in 0..20 {
    (width, height) = (lot.ground.width, lot.ground.height)
    at = Square(rng.below(width), rng.below(height))
    to = Square(rng.below(width), rng.below(height))
    car = random_car(at, edit rng)
    change =
      [Edit.gate(at.x), :add_car(car), :add_lamppost(at), :remove(at), :move(at, to)][rng.below(5)]
    layout = draft.layout.edited(change) catch _ { continue }
    var under_hull = List<Square>()
    lands = tugs_to_land(layout, solution, edit under_hull) == solution.moves.size
    is_in_the_way = squares_touched(draft.layout.lot, change).any(square => under_hull.has(square))
    is_kept = layout == draft.layout or (lands and not is_in_the_way)

    var edited = copy draft
    edited.change("Copy", layout, :one_edit)
    expect edited.landing == if is_kept { some(solution) } else { none }
    var undone = copy edited
    undone.change("Copy", draft.layout, :one_edit)
    expect undone.landing == edited.landing
    if not is_kept { continue }

    draft = edited
    saved = Homemade(draft.name, draft.layout, draft.landing) catch flaw {
      expect flaw == :room_to_land
      continue
    }

    expect draft.tugs() == saved.level().par()
  }
}
