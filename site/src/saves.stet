// The unfinished games that the browser keeps. Each has a key of its own, from its lot's title, so
// neither a damaged game nor a tab on another lot can cost any other game, or a score.
import json
import time { Date }
import ./puzzles/kept { Kept }
import ./puzzles/level { Level }
import ./rules/game { Game }

pub const prefix = "game/"

// A game that the browser refused to save, and the stored text that it should have replaced. It
// stands in for that text during this visit.
data Refused { kept: Kept, over: Text? }

var refused = Map<Text, Refused>()

fn stored(title: Str) -> Text? { Storage.get(:local, "{prefix}{title}") }

fn store(title: Str, text: Str?) -> Bool { Storage.set(:local, "{prefix}{title}", text) }

// Keeps a lot's game if it's unfinished, and otherwise drops the one that was kept.
pub fn update(title: Str, game: Game) {
  _ = @refused.swap_remove(title)
  match Kept.of(game) {
    none => _ = store(title, none)
    some(kept) => if not store(title, json.encode(kept)) {
      @refused[title] = Refused { kept, over: stored(title) }
    }
  }
}

fn find(title: Str) -> Kept? {
  text = stored(title)
  if @refused.get(title) is some(latest) and latest.over == text { return latest.kept }
  json.try_decode<Kept>(try text)
}

// The tugs in a lot's kept game, or 0 if it has none. This doesn't check that the game fits.
pub fn tugs_kept(title: Str) -> Int { find(title)?.moves.size else 0 }

// A game that can't be read, or no longer fits its lot, is dropped.
pub fn resume(level: Level) -> Game? {
  game = find(level.title)?.resume(level.puzzle)
  if game is none { _ = store(level.title, none) }
  game
}

// Past Daily Specials can't come back, and would pile up in the room that the scores need. A date
// that's two days behind UTC's is over in every time zone.
task drop_past_specials {
  today = time.date(Clock.now())
  for key in Storage.keys(:local) {
    title = key.strip_prefix(prefix) else continue
    date = Date.parse(title) else continue
    if today.day_number() - date.day_number() >= 2 { _ = store(title, none) }
  }
}

// The title of the lot that was last chosen or played, in any tab.
pub fn last_open() -> Text? { Storage.get(:local, "last_open") }

pub fn set_last_open(title: Str) { _ = Storage.set(:local, "last_open", title) }
