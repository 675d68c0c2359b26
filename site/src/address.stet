// The short address, which names a mission and a seed. A friend who opens it gets the same rovers.
import router
import ./rules/missions { MissionId }
import ./shelf { TryName }

pub fn short(name: TryName) -> Href { "?mission={name.mission_id.name}&seed={name.seed}" }

pub fn is_bare() -> Bool {
  router.query("mission") is none and router.query("seed") is none
}

// Each of these is none if it's missing, or can't be read.
pub fn mission_id() -> MissionId? { MissionId.from_name(try router.query("mission")) }
pub fn seed() -> u32? { u32.of(try router.query("seed")?.to_int()) }
