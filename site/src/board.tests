import test_tabs { css, wait }
import ./builder { build_tiny, drafted, open_workshop, square }
import ./driver { open_game, play, status }

with test_tabs

test "a draft can be laid out by keys alone" {
  set_time_limit(120s)
  tab = open_game()
  tab.press_in("Lots", "enter")
  wait(600ms)
  play(tab, "shift+tab enter")
  wait(600ms)
  expect tab.is_focused(square(1, 1))
  play(tab, "up left enter right 6 space right 3 enter 7 enter down down down enter")
  expect drafted(tab) == "*#..... .#..... .#..... ..##... ......."
  play(tab, "8 enter up left enter z")
  expect drafted(tab) == "*#..... .#..... .#..... ....... ......."
  expect tab.name_of(square(2, 3)) == "Column 2, row 3: car, 3 down"
  play(tab, "shift+tab")
  expect tab.is_focused("Remove")
}

test "keys that are typed in the name are only letters" {
  tab = open_game()
  open_workshop(tab)
  tab.type("Name", "z 8 wasd")
  expect tab.value("Name") == "z 8 wasd" and tab.attribute("Lamppost", "aria-pressed") == "true"
}

test "the cursor stays on a draft that shrinks" {
  set_time_limit(120s)
  tab = open_game()
  open_workshop(tab)
  tab.type("Width", "12")
  tab.focus(square(12, 2))
  tab.type("Width", "8")
  tab.press_in("Remove", "tab")
  expect tab.is_focused(square(8, 2))
}

test "a thing can be dragged by the mouse or a finger, whatever the tool" {
  set_time_limit(120s)
  tab = open_game()
  build_tiny(tab)
  tab.drag(square(3, 2), square(5, 3))
  expect status(tab) == "A car and a lamppost would overlap."
  tab.drag(square(3, 2), square(1, 1))
  tab.finger_down(square(5, 3), 76.0, 40.0)
  tab.finger_move(square(6, 3), each(3.0, 40.0), 40.0)
  tab.finger_up()
  expect drafted(tab) == "#...... ....... ..*..*. ....... ......."
  expect tab.count(css(".trapped")) == 0
}
