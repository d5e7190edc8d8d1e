// The fleet. Each ship is a rope of dough, and its hull is the squares that the rope runs through.
// The picture, the beam and the landing space all come from that rope, so they can't disagree.
//
//     Nibbler    Lopside    Mother Dough
//     .#.##      .#.##.     .##.##.
//     #.#.#      #.#..#     #..#..#
//     .###.      ##.#.#     #.#.#.#
//                #####.     .#...##
//                           #.####.
import json { Json }
import ./grid { Square }
import ./lot { Ground }

pub table Ship | title: Str     | width: Int | height: Int {
  nibbler      | "Nibbler"      | 5          | 3
  lopside      | "Lopside"      | 6          | 4
  mother_dough | "Mother Dough" | 7          | 5
}

pub Ship is Json

// A rope is written from end to end, with each square as its column and then its row.
const nibbler_rope = read_rope("12 21 30 40 41 32 22 12 01 10 21 32")
const lopside_rope = read_rope("03 12 21 30 40 51 52 43 33 23 13 02 01 10 21 32 43")
const mother_rope = read_rope("04 13 22 31 40 50 61 62 63 54 44 34 24 13 02 01 10 20 31 42 53 63")

fn read_rope(pairs: Str) -> List<Square> {
  pairs.split(' ').list().map(pair => Square(pair[0] - '0', pair[1] - '0'))
}

// A square where the rope crosses itself is listed twice.
pub fn Ship.rope(self) -> [Square] {
  match self {
    :nibbler => nibbler_rope
    :lopside => lopside_rope
    :mother_dough => mother_rope
  }
}

// A ship's spot is the top left corner of the box around it.
pub fn Ship.hull_at(self, spot: Square) -> List<Square> {
  claim result.size == @rope().size
  claim every i, square in @rope() {
    result[i].x - spot.x == square.x and result[i].y - spot.y == square.y
  }

  @rope().map(square => Square(spot.x + square.x, spot.y + square.y))
}

// The ship may hang over the fence as far as it likes, so long as some of its box is over the lot.
pub fn Ship.nearest_spot(self, wanted: Square, ground: Ground) -> Square {
  claim is_nearest_overlap(result.x, wanted.x, @width, ground.width)
  claim is_nearest_overlap(result.y, wanted.y, @height, ground.height)

  Square(
    wanted.x.clamp(1 - @width, ground.width - 1),
    wanted.y.clamp(1 - @height, ground.height - 1),
  )
}

// Along one axis, a ship at `found` overlaps the lot, and no other such place is nearer `wanted`.
spec fn is_nearest_overlap(found: Int, wanted: Int, ship_size: Int, lot_size: Int) -> Bool {
  -ship_size < found < lot_size and every other: Int {
    if -ship_size < other < lot_size { (found - wanted).abs() <= (other - wanted).abs() }
  }
}
