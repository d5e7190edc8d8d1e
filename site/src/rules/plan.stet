// Reads and writes a lot as text, which is how levels and tests describe one.
//
//     aa.*     Each letter is a car, `*` is a lamppost and `.` is an empty square.
//     .b..
//     .b.c
//     --^-     The last line is the bottom fence, where `^` marks the gate.
import ./car { Car, Length }
import ./grid { Square }
import ./lot { Ground, Lot }

const letters = "abcdefghijklmnopqrstuvwxyz"

// The cars are numbered in the order of their letters. Returns none if the plan is malformed.
pub fn parse(plan: Str) -> Lot? {
  var rows = plan.lines()
  fence = try rows.pop()
  if rows.is_empty() or rows.any(row => row.size != fence.size) { return none }
  if not rows.all(is_row) or not is_fence(fence) { return none }

  exit = Square(try fence.find('^'), rows.size - 1)
  lampposts = find_all(rows, '*')
  var lot = Lot(Ground { width: fence.size, height: rows.size, lampposts, exit })
  for letter in letters.bytes {
    squares = find_all(rows, letter)
    if squares.is_empty() { continue }
    if not lot.park(try car_on(squares)) { return none }
  }

  lot
}

fn is_row(line: Str) -> Bool {
  line.bytes.all(mark => mark is '.' | '*' or letters.bytes.has(mark))
}

// A lot has one gate, so a second would be lost.
fn is_fence(line: Str) -> Bool { line.replace("-", "") == "^" }

fn find_all(rows: [Str], mark: u8) -> List<Square> {
  var found = List<Square>()
  for y, row in rows {
    for x, byte in row.bytes {
      if byte == mark { found.push(Square(x, y)) }
    }
  }

  found
}

fn car_on(squares: [Square]) -> Car? {
  first = try squares.first()
  is_vertical = squares.any(square => square.y != first.y)
  car = Car { first, length: try Length.of(squares.size), is_vertical }
  if squares.all(square => car.covers(square)) { car } else { none }
}

pub fn write(lot: Lot) -> Text {
  (width, gate) = (lot.ground.width, lot.ground.exit.x)
  var plan = ""
  for y in 0..lot.ground.height {
    for x in 0..width { plan.add(mark_at(lot, Square(x, y))) }
    plan.add("\n")
  }

  plan + "-".repeat(gate) + "^" + "-".repeat(width - gate - 1)
}

fn mark_at(lot: Lot, square: Square) -> Text {
  if lot.cars.find_where(car => car.covers(square)) is some(i) { return letters[i..i + 1] }
  if lot.ground.lampposts.has(square) { "*" } else { "." }
}
