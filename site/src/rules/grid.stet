// Squares and directions. Columns count from the left, and rows from the top.
import json { Json }

pub data Square { x: Int, y: Int }
pub Square is Json

pub table Direction | dx: Int | dy: Int {
  up                | 0       | -1
  down              | 0       | 1
  left              | -1      | 0
  right             | 1       | 0
}

pub Direction is Json

pub fn Direction.opposite(self) -> Direction {
  match self {
    :up => :down
    :down => :up
    :left => :right
    :right => :left
  }
}

pub fn Square.new(x: Int, y: Int) -> Square { Square { x, y } }

pub fn Square.step(self, direction: Direction) -> Square {
  Square(@x + direction.dx, @y + direction.dy)
}

// Squares that only touch at a corner aren't beside each other.
pub fn Square.is_beside(self, other: Square) -> Bool {
  (@x - other.x).abs() + (@y - other.y).abs() == 1
}

// The rules and their claims share these helpers, so each is pinned here to plain coordinates.
pub proof fn a_step_is_one_square(from: Square) {
  claim from.step(:up).x == from.x and from.step(:up).y == from.y - 1
  claim from.step(:down).x == from.x and from.step(:down).y == from.y + 1
  claim from.step(:left).x == from.x - 1 and from.step(:left).y == from.y
  claim from.step(:right).x == from.x + 1 and from.step(:right).y == from.y
}

pub proof fn being_beside_is_sharing_an_edge(a: Square, b: Square) {
  spec is_above_or_below = a.x == b.x and (a.y == b.y - 1 or a.y == b.y + 1)
  spec is_left_or_right = a.y == b.y and (a.x == b.x - 1 or a.x == b.x + 1)
  claim a.is_beside(b) == (is_above_or_below or is_left_or_right)
}
