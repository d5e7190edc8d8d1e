// Lots for the tests of building and sharing.
import ../rules/samples { lot_of }
import ./layout { Layout }
import ./written { Written }

// The Nibbler lands here after one tug up.
pub const tiny_rows = "....... ..a.... ..*.*.. ....... ....... ---^---"

pub fn layout_of(rows: Str) -> Layout {
  lot = lot_of(rows)
  Layout(:nibbler, lot.ground, lot.cars)
}

pub fn written_lot(name: Str = "Tiny", rows: Str = tiny_rows, steps: Str = "1 1 up, 1 1 land") -> Written {
  Written { name, ship: :nibbler, rows: rows.replace(" ", "\n"), steps }
}
