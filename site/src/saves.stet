// The unfinished games that the browser keeps. Each has a key of its own, from its lot's id, so
// neither a damaged game nor a tab on another lot can cost any other game, or a score.
import json
import storage
import time { Date }
import ./puzzles/kept { Kept }
import ./puzzles/level { Level }
import ./rules/game { Game }

const prefix = "game/"

// This goes up whenever another tab may have changed a kept game.
pub var outside_changes = 0
live other_tabs = storage.watch(prefix, on.outside_change: @outside_changes += 1)

// A game that the browser refused to save, and the stored text that it should have replaced. It
// stands in for that text during this visit.
data Refused { kept: Kept, over: Text? }

var refused = Map<Text, Refused>()

fn stored(id: Str) -> Text? { Storage.get(:local, "{prefix}{id}") }

fn store(id: Str, text: Str?) -> Bool { Storage.set(:local, "{prefix}{id}", text) }

// Keeps a lot's game if it's unfinished, and otherwise drops the one that was kept.
pub fn update(id: Str, game: Game) {
  kept = Kept.of(game) else return drop_game(id)
  _ = @refused.swap_remove(id)
  if not store(id, json.encode(kept)) { @refused[id] = Refused { kept, over: stored(id) } }
}

pub fn drop_game(id: Str) {
  _ = @refused.swap_remove(id)
  _ = store(id, none)
}

fn find(id: Str) -> Kept? {
  text = stored(id)
  if @refused.get(id) is some(latest) and latest.over == text { return latest.kept }
  json.try_decode<Kept>(try text)
}

// The tugs in a lot's kept game, or 0 if it has none. This doesn't check that the game fits.
pub fn tugs_kept(id: Str) -> Int { find(id)?.moves.size else 0 }

// A game that can't be read, or no longer fits its lot, is dropped.
pub fn resume(level: Level) -> Game? {
  game = find(level.id)?.resume(level.puzzle)
  if game is none { _ = store(level.id, none) }
  game
}

// Past Daily Specials can't come back, and would pile up in the room that the scores need. A date
// that's two days behind UTC's is over in every time zone.
task drop_past_specials {
  today = time.date(Clock.now())
  for key in Storage.keys(:local) {
    id = key.strip_prefix(prefix) else continue
    date = Date.parse(id) else continue
    if today.day_number() - date.day_number() >= 2 { _ = store(id, none) }
  }
}

// The id of the lot that was last chosen or played, in any tab.
pub fn last_open() -> Text? { Storage.get(:local, "last_open") }

pub fn set_last_open(id: Str) { _ = Storage.set(:local, "last_open", id) }
