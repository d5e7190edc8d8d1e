import test_tabs { wait }
import ../driver { choose, fit_window, has_car, open_game, play, status }
import ../rules/grid { Square }
import ../rules/samples { lot_of }
import ../rules/ship { Ship }
import ./reader { expect_drawn, has_dough, has_gate }

with test_tabs

test "the largest ship lands on its own squares, and then the gate opens and every car leaves" {
  set_time_limit(120s)
  tab = open_game()
  choose(tab, "Returns Desk")
  play(tab, "right up a right down s left left down w right right up up")
  fit_window(tab, 10, 7)
  tab.press("l")
  wait(600ms)
  expect status(tab) == "Landed in 3 tugs, right on par."

  lot = lot_of(
    "...k...... .*.....*.. db........ db.e..*... h...j..... i.ffjcl.aa m.......g. ------^---"
  )
  expect_drawn(tab, lot)
  for square in Ship.mother_dough.hull_at(Square(3, 0)) {
    expect has_dough(tab, F64(square.x), F64(square.y))
  }

  tab.set_frame_rate(1)
  wait(12s)
  expect not has_gate(tab, 6, 7)
  for car in lot.cars { expect not has_car(tab, F64(car.first.x), F64(car.first.y)) }
}
