// What the browser remembers between visits.
import storage
import ./puzzles/campaign { levels }
import ./puzzles/scores { Scores }

live saved = storage.slot("scores", Scores {})

pub live best = @saved.value

pub fn record(id: Str, tugs: Int) { @saved.change(it => it.record(id, tugs)) }

// The place in the campaign of the first lot that has no landing yet.
pub fn first_without_landing() -> Int { levels.find_where(level => @best.stars(level) == 0) else 0 }
