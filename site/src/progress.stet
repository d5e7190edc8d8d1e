// The player's best scores, which the browser keeps and all tabs share.
import storage
import ./puzzles/campaign { levels }
import ./puzzles/level { Level }
import ./puzzles/scores { Scores }

live saved = storage.slot("scores", Scores {})

pub live best = @saved.value

pub fn record(id: Str, tugs: Int) { @saved.change(it => it.record(id, tugs)) }

// It's the very first if they all have one.
pub fn first_without_landing() -> Level {
  levels.first_where(level => @best.stars(level) == 0) else levels[0]
}
