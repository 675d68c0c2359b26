import ./grid { Point }
import ./rover { Rover }
import ./terrain { Terrain }

// A place to take a sample. The rover has to end its day within `radius` meters of it.
pub data Site { name: Text, position: Point, radius: u16, finding: Text }

pub data Mission {
  briefing: Text,
  terrain: Terrain,
  start: Point,
  sites: List<Site>,
  steps_per_sol: u16,
}

// A sol is a day on Mars. A mission has one for each sample, and one to spare.
pub fn Mission.sol_limit(self) -> Int { @sites.size + 1 }

// How a rover's day ends.
pub type Fate = stuck | sampled(site: Int) | parked

pub fn Mission.fate_of(self, rover: Rover, sampled_sites: [Int]) -> Fate {
  claim (result == :stuck) == rover.is_stuck
  claim if result is :sampled(site) { not sampled_sites.has(site) }

  if rover.is_stuck { return :stuck }
  for index, site in @sites {
    if sampled_sites.has(index) { continue }
    if rover.position.is_within(site.radius, site.position) { return :sampled(index) }
  }

  :parked
}
