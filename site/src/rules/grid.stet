// Squares and directions. Columns count from the left, and rows from the top.

pub data Square { x: Int, y: Int }

pub table Direction | dx: Int | dy: Int {
  up                | 0       | -1
  down              | 0       | 1
  left              | -1      | 0
  right             | 1       | 0
}

pub fn Direction.opposite(self) -> Direction {
  match self {
    :up => :down
    :down => :up
    :left => :right
    :right => :left
  }
}

pub fn Square.new(x: Int, y: Int) -> Square { Square { x, y } }

pub fn Square.step(self, direction: Direction) -> Square {
  Square(@x + direction.dx, @y + direction.dy)
}

// Squares that only touch at a corner aren't beside each other.
pub fn Square.is_beside(self, other: Square) -> Bool {
  (@x - other.x).abs() + (@y - other.y).abs() == 1
}
