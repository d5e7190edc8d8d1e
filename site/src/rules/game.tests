import ./samples { lot_of, rows_of }

// The Nibbler arrives at (1, 0), with its right edge over the car.
const rows = "....... .....a. ....... ....... ------^"

fn new_game() -> Game { Game(:nibbler, lot_of(rows)) }

test "the ship lands once the car is tugged clear, and not before" {
  var game = new_game()
  expect not game.land()
  expect game.tug(:right) and game.now.tugs == 1
  expect game.land()
}

test "a tug that moves nothing is free" {
  var game = new_game()
  game.hover(Square(-3, 0))
  expect not game.tug(:right)
  expect game.now.tugs == 0 and not game.can_undo()
}

test "undo brings back the cars, the count and the ship" {
  var game = new_game()
  _ = game.tug(:down)
  game.hover(Square(99, -99))
  expect game.now.spot == Square(6, -2)
  game.undo()
  expect rows_of(game.now.lot) == rows and game.now.tugs == 0 and game.now.spot == Square(1, 0)
}

test "nothing changes after the landing" {
  var game = new_game()
  _ = game.tug(:right)
  _ = game.land()
  landed = copy game.now
  game.hover(Square(2, 0))
  expect not game.tug(:left) and not game.land()
  game.undo()
  expect game.now == landed and game.has_landed
}
