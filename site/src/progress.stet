// The most stars that each mission has earned, which are kept in the browser.
import json { Json }
import storage
import ./rules/missions { MissionId }

data Progress { stars_by_mission: Map<Text, Int> = Map() }
Progress is Json

live saved = storage.slot("progress", Progress {})

pub fn stars(id: MissionId) -> Int { @saved.value.stars_by_mission.get(id.name) else 0 }

pub fn record(id: MissionId, count: Int) {
  @saved.change(progress => {
    edit best = progress.stars_by_mission.get_or_insert(id.name, 0)
    best = max(best, count)
  })
}

pub fn first_unfinished() -> MissionId {
  MissionId.all.first_where(id => stars(id) == 0) else :first_tracks
}
