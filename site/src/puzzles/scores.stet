// The player's fewest tugs for each lot that they've landed on.
import json { Json }
import ./level { Level }

// Scores are kept by id, so that they survive a change in the order of the lots.
pub data Scores { fewest_tugs: Map<Text, Int> = Map() }
pub Scores is Json

pub fn Scores.record(edit self, id: Str, tugs: Int) {
  claim @fewest_tugs.get(id) == min(tugs, (old @fewest_tugs).get(id) else tugs)

  // No score is ever lost or made worse.
  claim every other, best in old @fewest_tugs {
    @fewest_tugs.get(other) is some(now) and now <= best
  }

  // No other lot's score is improved or made up.
  claim every other, best in @fewest_tugs { other == id or (old @fewest_tugs).get(other) == best }

  @fewest_tugs[id] = min(tugs, @fewest_tugs.get(id) else tugs)
}

pub fn Scores.stars(self, level: Level) -> Int {
  claim result == if @fewest_tugs.get(level.id) is some(best) { level.stars_for(best) } else { 0 }

  tugs = @fewest_tugs.get(level.id) else return 0
  level.stars_for(tugs)
}
