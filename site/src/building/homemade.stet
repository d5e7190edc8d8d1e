// A lot that a player has built. There's one way to make one, which plays its solution, so a lot
// from a link or from storage has passed the same tests as one from the workshop.
import unicode
import ../puzzles/generator { Puzzle }
import ../puzzles/level { Level }
import ../puzzles/solver { Solution }
import ../rules/game { Game }
import ../rules/grid { Square }
import ../rules/landing
import ./layout { Layout }

const max_name_length = 30
const max_par = 50

pub table Flaw | reason: Str {
  room_to_land | "There's already room to land."
  no_landing   | "Land a test flight first, in at most 50 tugs. Each edit needs a new one."
  bad_name     | "A name needs 1 to 30 characters."
}

pub type Homemade {
  pub readonly name: Text,
  pub readonly layout: Layout,
  pub readonly solution: Solution,
}

pub fn Homemade.new(typed_name: Str, layout: Layout, flight: Solution?) -> Homemade fails Flaw {
  if has_room(layout) { fail Flaw.room_to_land }
  solution = flight else fail Flaw.no_landing
  if solution.moves.size > max_par or fly(layout, solution) is none { fail Flaw.no_landing }
  Homemade { name: name_from(typed_name) else fail Flaw.bad_name, layout, solution }
}

// The workshop's field can't hold a line break, so a link's name mustn't either.
pub fn name_from(typed: Str) -> Text? {
  name = unicode.trim(typed)
  if name.has('\n') or name.has('\r') { return none }
  if 1 <= unicode.grapheme_count(name) <= max_name_length { name } else { none }
}

// A ship that lands has the end of its rope on some square of the lot, so this tries each.
fn has_room(layout: Layout) -> Bool {
  end = layout.ship.rope()[0]
  layout.lot.ground.squares().any(square => {
    hull = layout.ship.hull_at(Square(square.x - end.x, square.y - end.y))
    landing.judge(layout.lot, hull) is :clear
  })
}

// Gives none unless the ship can fly to each spot, each tug counts, and it then lands.
pub fn fly(layout: Layout, solution: Solution) -> Game? {
  var game = Game(layout.ship, layout.lot)
  for move in solution.moves {
    game.hover(move.spot)
    if game.now.spot != move.spot or not game.tug(move.direction) { return none }
  }

  game.hover(solution.landing_spot)
  if game.now.spot != solution.landing_spot or not game.land() { return none }
  game
}

pub fn Homemade.level(self) -> Level {
  Level {
    id: @layout.id(),
    title: @name,
    message: "An Earthling laid this one out by hand. We are assured that it can be done.",
    puzzle: Puzzle { ship: @layout.ship, lot: @layout.lot, solution: @solution },
  }
}
