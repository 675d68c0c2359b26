import ./grid { Bounds, Point, Segment }

// The closed edge of a region of the map, such as a cliff or a patch of sand.
pub type Outline { pub readonly edges: List<Segment>, pub readonly bounds: Bounds }
  claim every edge in @edges { @bounds.encloses(edge.bounds()) }
  // There's no gap for a rover or a line of sight to slip through.
  claim @edges.size >= 3 and @edges[@edges.size - 1].to == @edges[0].from
  claim every index in 1..@edges.size { @edges[index - 1].to == @edges[index].from }

pub fn Outline.new(corners: [Point]) -> Outline {
  require corners.size >= 3
  claim result.edges.map(edge => edge.from) == corners

  var edges = List<Segment>()
  var bounds = Segment(corners[0], corners[0]).bounds()
  for index, corner in corners {
    edge = Segment(corner, corners[(index + 1) % corners.size])
    bounds = bounds.joined(edge.bounds())
    edges.push(edge)
  }

  Outline { edges, bounds }
}

// Finds an edge that the path crosses or touches.
pub fn Outline.edge_met_by(self, path: Segment) -> Segment? {
  claim (result is none) == every edge in @edges { not edge.meets(path) }
  claim if result is some(edge) { @edges.has(edge) and edge.meets(path) }

  if path.is_outside(@bounds) { return none }
  near = path.bounds()
  for edge in @edges {
    if not edge.is_outside(near) and edge.meets(path) { return edge }
  }

  none
}

// A point is inside if a line that runs east from it crosses the outline an odd number of times.
pub fn Outline.contains(self, point: Point) -> Bool {
  @bounds.encloses(Segment(point, point).bounds())
    and @edges.count(edge => passes_east_of(edge, point)) % 2 == 1
}

fn passes_east_of(edge: Segment, point: Point) -> Bool {
  starts_south = edge.from.y > point.y
  ends_south = edge.to.y > point.y
  starts_south != ends_south and (edge.side(point) > 0) == ends_south
}
