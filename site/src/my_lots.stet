// The lots that the player has built or been sent. Each is stored under its own id, so neither a
// damaged lot nor another tab can cost any other.
import json { Json }
import ./building/homemade { Homemade }
import ./building/layout { id_prefix }
import ./building/written { Written }
import ./puzzles/level { Level }

// A newer lot has a higher rank, whatever the clock has done.
data Stored { rank: Int, lot: Written }
Stored is Json { is_saved = true }

// Those that the browser refused to store, by id. They last for this visit.
var refused = Map<Text, Stored>()

fn stored(id: Str) -> Stored? { json.try_decode<Stored>(try Storage.get(:local, id)) }

fn ids() -> Set<Text> {
  Set.of(Storage.keys(:local).filter(key => key.starts_with(id_prefix)) + @refused.keys())
}

// The lots that were last listed. They needn't be checked again, which takes up to 10 ms each.
var checked = Map<Written, Homemade>()

fn check(lot: Written) -> Homemade? {
  if @checked.get(lot) is some(known) { known } else { lot.homemade() }
}

pub data Entry { rank: Int, lot: Homemade, level: Level, is_stored: Bool }

fn Entry.new(rank: Int, take lot: Homemade, is_stored: Bool) -> Entry {
  Entry { rank, level: lot.level(), lot, is_stored }
}

pub fn find(id: Str) -> Entry? {
  if stored(id) is some(found) and check(found.lot) is some(lot) {
    entry = Entry(found.rank, lot, is_stored: true)
    if entry.level.id == id { return entry }
  }

  held = try @refused.get(id)
  Entry(held.rank, try check(held.lot), is_stored: false)
}

pub fn newest_first() -> List<Entry> {
  var entries = List<Entry>()
  for id in ids() { entries.push(find(id) else continue) }
  @checked = Map.of(entries, entry => (Written.of(entry.lot), entry.lot))
  entries.sorted_by(entry => entry.rank).reversed()
}

// If the lot is there already, that one is kept, and returned.
pub fn add(lot: Homemade) -> Entry {
  id = lot.layout.id()
  var entry = find(id) else Entry(next_rank(), lot, is_stored: false)
  if entry.is_stored { return entry }

  record = Stored { rank: entry.rank, lot: Written.of(entry.lot) }
  entry.is_stored = Storage.set(:local, id, json.encode(record))
  if entry.is_stored { _ = @refused.swap_remove(id) } else { @refused[id] = record }
  entry
}

pub fn remove(id: Str) {
  _ = @refused.swap_remove(id)
  _ = Storage.set(:local, id, none)
}

// This is quicker than `find`, and doesn't check the lot.
pub fn has(id: Str) -> Bool { @refused.has(id) or Storage.get(:local, id) is not none }

fn next_rank() -> Int {
  var next = 0
  for id in ids() {
    rank = (stored(id)?.rank else @refused.get(id)?.rank) else continue

    // Only a damaged lot has a rank with none above it.
    next = max(next, rank.checked_add(1) else continue)
  }

  next
}
