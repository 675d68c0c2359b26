// The most stars that each mission has earned, which are kept in the browser.
import storage
import ./rules/missions { MissionId }

live best_stars = storage.slot("stars", Map<Text, Int>())

pub fn stars(id: MissionId) -> Int { @best_stars.value.get(id.name) else 0 }

pub fn record(id: MissionId, count: Int) {
  @best_stars.change(best => best[id.name] = max(count, best.get(id.name) else 0))
}

pub fn first_unfinished() -> MissionId {
  MissionId.all.first_where(id => stars(id) == 0) else :first_tracks
}
