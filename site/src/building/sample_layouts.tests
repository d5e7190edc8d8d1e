// Lots for the tests of building and sharing.
import ../rules/car { Car, Length }
import ../rules/grid { Square }
import ../rules/samples { lot_of }
import ./layout { Edit, Layout }
import ./written { Written }

// The Nibbler lands here after one tug up.
pub const tiny_rows = "....... ..a.... ..*.*.. ....... ....... ---^---"

// Each is one character, of 2,000 bytes and of 2,001.
pub const longest_name = "\u{e9}" + "\u{301}".repeat(999)
pub const overlong_name = "a" + "\u{301}".repeat(1000)

pub fn layout_of(rows: Str) -> Layout {
  lot = lot_of(rows)
  Layout(:nibbler, lot.ground, lot.cars)
}

pub fn across(x: Int, y: Int, length: Length = 1) -> Edit {
  :add_car(Car { first: Square(x, y), length, is_vertical: false })
}

pub fn down(x: Int, y: Int, length: Length) -> Edit {
  :add_car(Car { first: Square(x, y), length, is_vertical: true })
}

pub fn written_lot(
  name: Str = "Tiny",
  rows: Str = tiny_rows,
  steps: Str = "1 1 up, 1 1 land",
) -> Written {
  Written { name, ship: :nibbler, rows: rows.replace(" ", "\n"), steps }
}

// The most that a lot can hold, and the slowest to check, since a boxed-in car spoils each of many
// clear spots. Each `variant` up to 2,047 has other lampposts along the bottom.
pub fn largest_lot(variant: Int = 0) -> Written {
  bottom = List.filled_by(11, bit => if (variant >> bit) % 2 == 1 { "*" } else { "." }).join("")
  top = "abcdefghijkl m........... ..nopqrstuv. ......wxyz.."
  written_lot(
    name: "駐".repeat(30),
    rows: "{top} {"............ ".repeat(4)}.{bottom} ^-----------",
    steps: "-4 1 down, {"-4 2 down, -4 3 up, ".repeat(24)}-4 2 down, 3 5 land",
  )
}
