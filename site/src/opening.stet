// Which try the page opens on, and which seed a new one gets.
import ./address
import ./progress
import ./rules/expedition { Expedition }
import ./rules/logbook { replayed }
import ./rules/missions { MissionId }
import ./shelf { KeptTry, TryName }

// `kept` is what the try was played again from, unless it's a blank one.
pub data Opening { mission_id: MissionId, trip: Expedition, kept: KeptTry? = none }

// game.stet and keeping.stet take their first values from this.
pub var at_load = choose()

fn choose() -> Opening {
  if address.is_bare() {
    for name in shelf.tries_under_way() { return resumed(name) else continue }
  }

  mission_id = address.mission_id() else progress.first_unfinished()
  seed = address.seed() else fresh_seed(mission_id)
  resumed(TryName { mission_id, seed })
    else Opening { mission_id, trip: Expedition(mission_id.mission(), seed) }
}

fn resumed(name: TryName) -> Opening? {
  kept = try shelf.find(name)
  trip = try replayed(name.mission_id.mission(), name.seed, kept.logbook)
  Opening { mission_id: name.mission_id, trip, kept }
}

// A seed that has a kept try is passed over, or a blank try would take its place.
pub fn fresh_seed(mission_id: MissionId) -> u32 {
  loop {
    seed = u32(Random.below(1_000_000))
    if shelf.find(TryName { mission_id, seed }) is none { return seed }
  }
}
