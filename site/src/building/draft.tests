import ../rules/grid { Direction, Square }
import ./layout { Edit }
import ./sample_layouts { layout_of, tiny_rows, written_lot }

fn tiny_draft() -> Draft {
  var draft = Draft()
  draft.change("Tiny", layout_of(tiny_rows))
  draft
}

fn flight_by(tugs: [Direction]) -> Game {
  var game = Game(:nibbler, layout_of(tiny_rows).lot)
  for direction in tugs {
    car = game.now.lot.cars[0].first
    game.hover(Square(car.x - 1, car.y))
    expect game.tug(direction)
  }

  game.hover(Square(1, 1))
  _ = game.land()
  game
}

test "a draft keeps its shortest landing, and the first of a tie" {
  var draft = tiny_draft()
  draft.record(flight_by([]))
  expect draft.landing is none
  flights: List<List<Direction>> = [
    [:up, :left, :left],
    [:up, :right],
    [:up, :left],
    [:up, :down, :up],
  ]
  for tugs in flights { draft.record(flight_by(tugs)) }
  expect draft.written().steps == "1 1 up, 1 0 right, 1 1 land"
}

test "a landing outlasts a new name, but not an edit, and counts for no other layout" {
  var draft = tiny_draft()
  draft.record(flight_by([:up]))
  draft.change("Tinier", layout_of(tiny_rows))
  expect draft.landing is not none and Draft.read(draft.written()) == draft
  draft.change("Tinier", draft.layout.edited(each(Edit.gate(2), :ship(:lopside))))
  expect draft.landing is none
  draft.record(flight_by([:up]))
  expect draft.landing is none
}

test "a stored landing that doesn't work is dropped, and the rest is kept" {
  expect Draft.read(written_lot(steps: "1 1 down, 1 1 land")) == tiny_draft()
}
