// The mark in Lots on a lot that has an unfinished game, as in "2 tugs in".
import ./open_lot
import ./puzzles/level { Level }
import ./saves

// A kept game can only be checked against its lot. While `level` is none, the mark takes the game's
// word. `on.count` hears each count.
pub view TugsIn(id: Str, level: read Level?, on.count: Int) {
  var count = 0

  task count_tugs {
    restart on id, level, saves.outside_changes

    @count = if level is some(lot) { open_lot.tugs_into(lot) } else { saves.tugs_kept(id) }
    on.count(@count)
  }

  if @count > 0 {
    <small class="tugs-in">"{@count.with_noun("tug", "tugs")} in"</small>
  }
}
