import ./grid { Point }
import ./rover { Rover }
import ./terrain { Terrain }

// A place to take a sample. The rover has to end its day within `radius` meters of it.
pub data Site { name: Text, position: Point, radius: u16, finding: Text }

pub data Mission {
  briefing: Text,
  terrain: Terrain,
  start: Point,
  sites: List<Site>,
  steps_per_sol: u16,
}

// A sol is a day on Mars. A mission has one for each sample, and one to spare.
pub fn Mission.sol_limit(self) -> Int { @sites.size + 1 }

// How a rover's day ends.
pub type Fate = stuck | sampled(site: Int) | parked

spec fn is_in_ring(position: Point, site: Site) -> Bool {
  (east, south) = (site.position.x - position.x, site.position.y - position.y)
  radius = Int(site.radius) * 100
  east * east + south * south <= radius * radius
}

// A rover that isn't stuck takes a sample just when it stops in a ring that still has one.
pub spec fn Mission.is_fate_of(self, fate: Fate, rover: Rover, sampled_sites: [Int]) -> Bool {
  match fate {
    :stuck => rover.is_stuck
    :sampled(index) => not rover.is_stuck
      and 0 <= index < @sites.size
      and not sampled_sites.has(index)
      and is_in_ring(rover.position, @sites[index])
    :parked => not rover.is_stuck and every index, site in @sites {
      sampled_sites.has(index) or not is_in_ring(rover.position, site)
    }
  }
}

pub fn Mission.fate_of(self, rover: Rover, sampled_sites: [Int]) -> Fate {
  claim @is_fate_of(result, rover, sampled_sites)

  if rover.is_stuck { return :stuck }
  for index, site in @sites {
    if sampled_sites.has(index) { continue }
    if rover.position.is_within(site.radius, site.position) { return :sampled(index) }
  }

  :parked
}
