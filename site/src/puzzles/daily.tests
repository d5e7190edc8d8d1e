import ../rules/samples { rows_of }
import ./padding { expect_every_tug_needed }

test "each ship's daily lot can be solved" {
  puzzle = level_for(Date { year: 2027, month: 1, day: each(1, 2, 3) }).puzzle
  expect puzzle.solution.works(puzzle.ship, puzzle.lot)
}

// A date's ship, par and plan.
fn special_of(date: Str) -> (Text, Int, Text) {
  level = level_for(Date.parse(date) else panic("a test's date is malformed"))
  (level.puzzle.ship.title, level.par(), rows_of(level.puzzle.lot))
}

// If a change alters these, players on the old page and the new one get different lots.
test special_of {
  "2027-01-08" => ("Nibbler", 3, "b.....f .aa*..f ....... ed.*cc. g...... -^-----")
  "2027-01-11" => ("Nibbler", 3, "....b.e .*....e .d..... .aa..*c ...gffc --^----")
  "2028-02-29" => ("Nibbler", 3, "....... .aa.... .**.b.c egd.... ......f ---^---")
  "2099-12-31" => ("Nibbler", 3, ".aa.... ..*..b. ...d.b. .*f.e.c ......g --^----")
  "2027-03-01" => ("Lopside", 6, "......bb. dc..h..*f .cgg....f ...*..*.a .......e. ...i...e. -----^---")
  "2027-01-10" => ("Mother Dough", 4, ".......hh. iee*...... ..g....... d...*.*... d......... .....aabbj ff.c.....j --------^-")
  "1969-12-31" => ("Mother Dough", 4, "ii........ c...h...d. e......... j.g....... a.g*...*.. a.*..f..bb .......... -----^----")
}

test "no two days of a month have the same lot" {
  set_time_limit(120s)
  lots = List.filled_by(31, i => level_for(Date { year: 2027, month: 1, day: i + 1 }).puzzle.lot)
  expect Set.of(lots.map(rows_of)).size == 31
}

test "on 2027-01-08, par needs every one of its tugs" {
  expect_every_tug_needed(level_for(Date { year: 2027, month: 1, day: 8 }).puzzle)
}

test "on any date, par needs every one of its tugs" (days: u16) {
  set_time_limit(300s)
  date = Date { year: 2027, month: 1, day: 1 }.plus_days(days) else panic("it's before 2207")
  expect_every_tug_needed(level_for(date).puzzle)
}
