// What's on the map, and what can be seen from where.
import ./grid { Point, Segment }
import ./outline { Outline }
import ./vector { Vector }

// The map's size, in meters.
pub const map_width = 960.0
pub const map_height = 600.0

// Lines and rovers stay this far from the map's edge, so that they can always be seen.
const margin = 8.0

pub fn on_the_map(place: Vector) -> Vector {
  claim if 8.0 <= place.x <= 952.0 and 8.0 <= place.y <= 592.0 { result == place }

  Vector(place.x.clamp(margin, map_width - margin), place.y.clamp(margin, map_height - margin))
}

// Wheels slip on sand and sink in a pit. A cliff stops a rover, and blocks its view.
pub data Ground { sands: List<Outline> = [], pits: List<Outline> = [], cliffs: List<Outline> = [] }

pub type LandmarkKind = spire | arch | wreck

// A landmark can be recognized from up to `range` meters away.
pub data Landmark { name: Text, kind: LandmarkKind, position: Point, range: u16 }

pub data Terrain { ground: Ground = Ground {}, landmarks: List<Landmark> = [] }

pub spec fn touches(path: Segment, regions: [Outline]) -> Bool {
  any region in regions {
    any edge in region.edges { edge.meets(path) }
  }
}

fn edge_met(path: Segment, regions: [Outline]) -> Segment? {
  claim (result is not none) == touches(path, regions)

  for region in regions {
    if region.edge_met_by(path) is some(edge) { return edge }
  }

  none
}

pub fn Ground.cliff_across(self, path: Segment) -> Segment? { edge_met(path, @cliffs) }

pub fn Ground.has_pit_across(self, path: Segment) -> Bool { edge_met(path, @pits) is not none }

pub fn Ground.is_sandy(self, point: Point) -> Bool { @sands.any(sand => sand.contains(point)) }

// A view is clear if the landmark is in range, and the straight line to it touches no cliff.
pub spec fn is_clear_view(ground: Ground, from: Point, landmark: Landmark) -> Bool {
  (east, south) = (landmark.position.x - from.x, landmark.position.y - from.y)
  range = Int(landmark.range) * 100
  east * east + south * south <= range * range
    and not touches(Segment { from, to: landmark.position }, ground.cliffs)
}

pub fn Ground.can_see(self, from: Point, landmark: Landmark) -> Bool {
  claim result == is_clear_view(self, from, landmark)

  from.is_within(landmark.range, landmark.position)
    and @cliff_across(Segment(from, landmark.position)) is none
}
