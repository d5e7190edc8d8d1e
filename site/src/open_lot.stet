// The lot that's open, and this tab's game on it.
import ./my_lots
import ./progress
import ./puzzles/campaign { levels }
import ./puzzles/level { Level }
import ./rules/game { Game }
import ./rules/maneuver { Maneuver }
import ./saves

pub var level: Level = opening_level()
pub var game = saves.resume(@level) else new_game(@level)

fn opening_level() -> Level {
  if last_open_level() is some(last) and saves.resume(last) is not none { return last }
  progress.first_without_landing()
}

fn last_open_level() -> Level? {
  id = try saves.last_open()
  if levels.first_where(known => known.id == id) is some(known) { return known }
  my_lots.find(id)?.level
}

fn new_game(chosen: Level) -> Game { Game(chosen.puzzle.ship, chosen.puzzle.lot) }

// Choosing the lot that's being played goes back to it, so that its tugs aren't lost. Only if it
// has none does it take up a game that another tab has kept. Returns whether the game was replaced.
pub fn choose(chosen: Level) -> Bool {
  saves.set_last_open(chosen.id)
  kept = saves.resume(chosen)
  if chosen == @level and not @game.has_landed and (@game.is_unfinished() or kept is none) {
    return false
  }

  @level = chosen
  @game = kept else new_game(chosen)
  true
}

// The count that choosing a lot would bring back.
pub fn tugs_into(chosen: Level) -> Int {
  if chosen == @level and @game.is_unfinished() { return @game.now.tugs }
  saves.resume(chosen)?.now.tugs else 0
}

// Returns false if that changes nothing.
pub fn make(maneuver: Maneuver) -> Bool {
  was_unfinished = @game.is_unfinished()
  if not maneuver.make(edit @game) { return false }
  if was_unfinished or @game.is_unfinished() { keep_game() }
  true
}

// Returns false if the landing is refused.
pub fn land() -> Bool {
  if not @game.land() { return false }

  // Dropping the game first makes room for the score, if storage is nearly full.
  keep_game()
  progress.record(@level.id, @game.now.tugs)
  true
}

pub fn restart() {
  was_unfinished = @game.is_unfinished()
  @game = new_game(@level)
  if was_unfinished { keep_game() }
}

// This is only for a change that begins, alters or ends an unfinished game. At any other time it
// could wipe what another tab has kept.
fn keep_game() {
  // Another tab may have deleted the lot, and its game mustn't come back.
  if @level.kind is :homemade and not my_lots.has(@level.id) { return }
  saves.update(@level.id, @game)
  saves.set_last_open(@level.id)
}
