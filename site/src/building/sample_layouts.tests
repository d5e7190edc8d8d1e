// Lots for the tests of building and sharing.
import ../rules/samples { lot_of }
import ./layout { Layout }

// The Nibbler lands here after one tug up.
pub const tiny_rows = "....... ..a.... ..*.*.. ....... ....... ---^---"

pub fn layout_of(rows: Str) -> Layout {
  lot = lot_of(rows)
  Layout(:nibbler, lot.ground, lot.cars)
}
