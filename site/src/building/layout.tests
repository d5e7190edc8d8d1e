import random
import ../puzzles/campaign { levels }
import ../rules/samples { random_car, rows_of, squares_of }
import ./sample_layouts { across, down, layout_of }

expect rows_of(Layout.empty().lot) == "....... ....... ....... ....... ....... ---^---"

test "an edit that doesn't fit is refused, with its reason" {
  layout = layout_of(".......a ..b..... ..*.*... ........ ........ *....... ---^----")
  expect layout.edited(across(1, 2, 2)) fails Misfit.car_on_lamppost
  expect layout.edited(:add_lamppost(Square(2, 1))) fails Misfit.car_on_lamppost
  expect layout.edited(down(2, 0, 2)) fails Misfit.two_cars
  expect layout.edited(:move(Square(2, 2), Square(4, 2))) fails Misfit.two_lampposts
  expect layout.edited(down(1, 4, 3)) fails Misfit.car_outside
  expect layout.edited(:width(7)) fails Misfit.car_outside
  expect layout.edited(:height(5)) fails Misfit.lamppost_outside
  expect layout.edited(:width(9)).edited(:gate(8)).edited(:width(8)) fails Misfit.gate_outside
  for size in [Edit.width(6), :width(13), :height(4), :height(10)] {
    expect Layout.empty().edited(size) fails Misfit.wrong_size
  }
}

test "a car is moved by any of its squares, even onto its own" {
  layout = layout_of("aaa.... ....... ....... ....... ....... ---^---")
  expect rows_of(layout.edited(:move(Square(1, 0), Square(2, 0))).lot).starts_with(".aaa... ")
  expect layout.edited(:remove(Square(2, 0))) == Layout.empty()
}

test "a 27th car is refused, but 26 can still be moved" {
  var layout = Layout.empty().edited(:width(12)).edited(:height(9))
  for i in 0..26 { layout = layout.edited(across(i % 12, i / 12, 1)) }
  expect layout.edited(across(5, 5, 1)) fails Misfit.too_many_cars
  expect layout.edited(:move(Square(0, 0), Square(5, 5))).lot.cars[25].first == Square(5, 5)
}

test "any of the fifteen is the same layout, in whatever order it's built" (seed: Int) {
  var rng = random.new(seed)
  puzzle = levels[rng.below(15)].puzzle
  var ground = copy puzzle.lot.ground
  var cars =
    puzzle.lot.cars.map(car => Car { ..car, is_vertical: car.is_vertical or car.length == 1 })
  rng.shuffle(edit ground.lampposts)
  rng.shuffle(edit cars)
  expect Layout(puzzle.ship, ground, cars)
    == Layout(puzzle.ship, puzzle.lot.ground, puzzle.lot.cars)
}

test "any difference gives another id" {
  first = layout_of("aa..... ....... ....... ....... ....... ---^---")
  changes = [Edit.ship(:lopside), :width(8), :height(6), :gate(0), :add_lamppost(Square(3, 3))]
  split = layout_of("ab..... ....... ....... ....... ....... ---^---")
  ids = changes.map(change => first.edited(change).id()) + [first.id(), split.id()]
  expect Set.of(ids).size == 7
}

// The model knows a thing only as whether it's a car, and its squares.
fn things_in(layout: Layout) -> List<(Bool, List<Square>)> {
  layout.lot.cars.map(car => (true, squares_of(car)))
    + layout.lot.ground.lampposts.map(post => (false, List.filled(1, post)))
}

test "random edits agree with a model that counts squares" (seed: Int) {
  var rng = random.new(seed), layout = Layout.empty()
  for _ in 0..60 {
    var things = things_in(layout)
    var width = layout.lot.ground.width
    var height = layout.lot.ground.height
    (at, to) = (Square(rng.below(width), rng.below(height)), Square(rng.below(9), rng.below(7)))
    car = random_car(at, edit rng)
    sizes = [Edit.width(rng.between(7, 12)), :height(rng.between(5, 9))]
    change =
      (sizes[..] + [Edit.add_car(car), :add_lamppost(at), :remove(at), :move(at, to)])[rng.below(6)]
    match change {
      :width(columns) => width = columns
      :height(rows) => height = rows
      :add_car(_) => things.push((true, squares_of(car)))
      :add_lamppost(_) => things.push((false, [at]))
      :remove(_) => things.retain(thing => not thing.1.has(at))
      else => for edit thing in things {
        if thing.1.has(at) {
          thing.1 = thing.1.map(s => Square(s.x - at.x + to.x, s.y - at.y + to.y))
        }
      }
    }

    taken = things.flat_map(thing => thing.1)
    fits =
      Set.of(taken).size == taken.size and taken.all(s => 0 <= s.x < width and 0 <= s.y < height)
    layout = layout.edited(change) catch _ {
      expect not fits
      continue
    }

    expect fits and Set.of(things_in(layout)) == Set.of(things)
    expect (layout.lot.ground.width, layout.lot.ground.exit) == (width, Square(3, height - 1))
  }
}
