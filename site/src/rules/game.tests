import random
import ./samples { lot_of, random_lot, rows_of }

// The Nibbler arrives at (1, 0), with its right edge over the car.
const rows = "....... .....a. ....... ....... ------^"

fn new_game() -> Game { Game(:nibbler, lot_of(rows)) }

test "the ship lands once the car is tugged clear, and not before" {
  var game = new_game()
  expect not game.land()
  expect game.tug(:right) and game.now.tugs == 1
  expect game.land()
}

test "a tug that moves nothing is free" {
  var game = new_game()
  game.hover(Square(-3, 0))
  expect not game.tug(:right)
  expect game.now.tugs == 0 and not game.can_undo()
}

test "undo brings back the cars, the count and the ship" {
  var game = new_game()
  _ = game.tug(:down)
  game.hover(Square(99, -99))
  expect game.now.spot == Square(6, -2)
  game.undo()
  expect rows_of(game.now.lot) == rows and game.now.tugs == 0 and game.now.spot == Square(1, 0)
}

test "nothing changes after the landing" {
  var game = new_game()
  _ = game.tug(:right)
  _ = game.land()
  landed = copy game.now
  game.hover(Square(2, 0))
  expect not game.tug(:left) and not game.land()
  game.undo()
  expect game.now == landed and game.has_landed
}

type Place = Int where -7 <= it <= 7
type Step = fly(Place, Place) | pull(Direction) | take_back | land

test "a game agrees with a plain stack of positions" (seed: u32, steps: List<Step>) {
  var rng = random.new(seed)
  var game = Game(:nibbler, random_lot(edit rng))
  var now = copy game.now, earlier = List<Position>(), has_landed = false
  for step in steps + List.filled(steps.size + 1, Step.take_back) {
    hull = Ship.nibbler.hull_at(now.spot)
    match step {
      :fly(x, y) => {
        game.hover(Square(x, y))
        if not has_landed { now.spot = Square(max(-4, min(x, 5)), max(-2, min(y, 4))) }
      }
      :pull(direction) => {
        _ = game.tug(direction)
        lot = tugged(now.lot, hull, direction)
        if not has_landed and lot != now.lot {
          earlier.push(now)
          now = Position { lot, spot: now.spot, tugs: earlier.size }
        }
      }
      :take_back => {
        game.undo()
        if not has_landed and earlier.pop() is some(position) { now = position }
      }
      :land => {
        _ = game.land()
        has_landed = landing.judge(now.lot, hull) is :clear
      }
    }

    expect game.now == now and game.has_landed == has_landed
    expect game.can_undo() == (not has_landed and not earlier.is_empty())
  }
}

test "undo goes back a thousand tugs" {
  var game = new_game()
  for _ in 0..500 {
    game.hover(Square(1, 0))
    expect game.tug(:right)
    game.hover(Square(2, 0))
    expect game.tug(:left)
  }

  while game.can_undo() { game.undo() }
  expect game.now == new_game().now
}

test "undo goes back no further than a thousand tugs, though the history does" {
  var game = new_game()
  for _ in 0..501 {
    game.hover(Square(1, 0))
    expect game.tug(:right)
    game.hover(Square(2, 0))
    expect game.tug(:left)
  }

  while game.can_undo() { game.undo() }
  expect game.now.tugs == 2 and game.history.map(made => made.direction) == [:right, :left]
}
