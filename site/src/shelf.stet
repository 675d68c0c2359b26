// The tries that are kept in the browser. Each has a key of its own, so one that's damaged can't
// cost another.
import json { Json }
import ./rules/logbook { Logbook }
import ./rules/missions { MissionId }

const key_prefix = "try/"

pub data TryName { mission_id: MissionId, seed: u32 }

pub data KeptTry { logbook: Logbook }
KeptTry is Json { is_saved = true }

fn TryName.key(self) -> Text { "{key_prefix}{@mission_id.name}/{@seed}" }

// This is none if there's no such try, or it can't be read.
pub fn find(name: TryName) -> KeptTry? {
  json.try_decode<KeptTry>(try Storage.get(:local, name.key()))
}

// Returns what's now kept, or none if it couldn't be saved.
pub fn keep(name: TryName, take logbook: Logbook) -> KeptTry? {
  kept = KeptTry { logbook }
  if Storage.set(:local, name.key(), json.encode(kept)) { kept } else { none }
}

pub fn forget(name: TryName) { _ = Storage.set(:local, name.key(), none) }
