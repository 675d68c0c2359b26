// Opening a try: the one that the page loads with, a new one, or one that was kept.
import ./address
import ./progress
import ./rules/expedition { Expedition }
import ./rules/logbook { replayed }
import ./rules/missions { MissionId }
import ./shelf { Receipt, TryName }

// The try that a tab is showing.
pub data OpenTry { mission_id: MissionId, trip: Expedition, receipt: Receipt = Receipt {} }

pub fn first_try() -> OpenTry {
  if address.is_bare() {
    for name in shelf.tries_under_way() { return resumed(name) else continue }
  }

  mission_id = address.mission_id() else progress.first_unfinished()
  seed = address.seed() else return new_try(mission_id)
  resumed(TryName { mission_id, seed }) else blank(mission_id, seed)
}

pub fn new_try(mission_id: MissionId) -> OpenTry { blank(mission_id, fresh_seed(mission_id)) }

fn blank(mission_id: MissionId, seed: u32) -> OpenTry {
  OpenTry { mission_id, trip: Expedition(mission_id.mission(), seed) }
}

// This is none if there's no such kept try, or it can't be read.
pub fn resumed(name: TryName) -> OpenTry? {
  kept = try shelf.find(name)
  trip = try replayed(name.mission_id.mission(), name.seed, kept.logbook)
  OpenTry { mission_id: name.mission_id, trip, receipt: kept.receipt() }
}

// A seed that has a kept try is passed over, or a blank try would take its place.
fn fresh_seed(mission_id: MissionId) -> u32 {
  loop {
    seed = u32(Random.below(1_000_000))
    if shelf.find(TryName { mission_id, seed }) is none { return seed }
  }
}
