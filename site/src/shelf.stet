// The tries that are kept in the browser. Each has a key of its own, so one that's damaged can't
// cost another.
import json { Json }
import ./rules/expedition { Expedition }
import ./rules/logbook { Logbook }
import ./rules/missions { MissionId }

pub const key_prefix = "try/"
const capacity = 10

pub data TryName { mission_id: MissionId, seed: u32 }

pub data KeptTry {
  // This tells a try from a second one on the same seed.
  id: Text,
  // The try that was played last has the highest turn. A clock could be set back, and this can't.
  turn: Int,
  // The logbook implies this, but it takes a while to play a logbook through.
  is_under_way: Bool,
  logbook: Logbook,
}

KeptTry is Json { is_saved = true }

// What a tab knows of its own try's place on the shelf.
pub data Receipt {
  // A try is given an id when it's first kept.
  id: Text? = none,
  // What was under the try's name when the tab last looked.
  last_seen: KeptTry? = none,
}

pub fn KeptTry.receipt(take self) -> Receipt { Receipt { id: @id, last_seen: self } }

fn TryName.key(self) -> Text { "{key_prefix}{@mission_id.name}/{@seed}" }

fn TryName.from_key(key: Str) -> TryName? {
  (mission, seed) = (try key.strip_prefix(key_prefix)).cut('/')
  TryName { mission_id: try MissionId.from_name(mission), seed: try u32.of(try seed?.to_int()) }
}

// This is none if there's no such try, or it can't be read.
pub fn find(name: TryName) -> KeptTry? {
  kept = try json.try_decode<KeptTry>(try Storage.get(:local, name.key()))
  KeptTry { ..kept, logbook: kept.logbook.with_bends() }
}

// Every move lists the tries, so this leaves out their logbooks, which are slow to copy.
data Entry { name: TryName, turn: Int?, is_under_way: Bool }

fn entry(name: TryName) -> Entry {
  kept = find(name)
  Entry { name, turn: kept?.turn, is_under_way: kept?.is_under_way == true }
}

// The most recently played comes first, and those that can't be read come last.
fn contents() -> List<Entry> {
  names = Storage.keys(:local).filter_map(key => TryName.from_key(key))
  names.map(name => entry(name)).sorted_by(it => (it.turn is not none, it.turn else 0)).reversed()
}

// The most recently played comes first.
pub fn tries_under_way() -> List<TryName> {
  contents().filter(it => it.is_under_way).map(it => it.name)
}

// Returns what's now kept, or none if it couldn't be saved.
pub fn keep(name: TryName, id: Str, trip: Expedition) -> KeptTry? {
  others = contents().filter(other => other.name != name)
  last_turn = others.first()?.turn else 0
  turn = last_turn.checked_add(1) else last_turn
  kept = KeptTry { id, turn, is_under_way: trip.is_under_way(), logbook: trip.logbook() }
  if not Storage.set(:local, name.key(), json.encode(kept)) { return none }
  for index in capacity - 1..others.size { forget(others[index].name) }
  kept
}

pub fn forget(name: TryName) { _ = Storage.set(:local, name.key(), none) }
