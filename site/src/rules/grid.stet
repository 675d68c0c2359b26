// Exact geometry, on a grid of centimeters. Whether two lines meet is decided in whole numbers, so
// no rounding can let a rover or a line of sight slip through the joint between two cliff faces.
import ./vector { Vector }

part grid_proofs

// The grid reaches well past the map, since cliffs and dunes run off its edges.
const reach = 200_000
pub const centimeters_per_meter = 100

pub type Coordinate = Int where -reach <= it <= reach
pub data Point { x: Coordinate, y: Coordinate }

pub fn Point.nearest(place: Vector) -> Point {
  Point { x: coordinate(place.x), y: coordinate(place.y) }
}

fn coordinate(meters: F64) -> Coordinate {
  (meters * F64(centimeters_per_meter)).round().to_int_clamped(-reach, reach)
}

pub fn Point.meters(self) -> Vector { Vector(F64(@x), F64(@y)) / F64(centimeters_per_meter) }

pub fn Point.is_within(self, meters: u16, other: Point) -> Bool {
  (east, south) = (other.x - @x, other.y - @y)
  radius = Int(meters) * centimeters_per_meter
  east * east + south * south <= radius * radius
}

pub data Bounds { left: Coordinate, top: Coordinate, right: Coordinate, bottom: Coordinate }

pub fn Bounds.overlaps(self, other: Bounds) -> Bool {
  @left <= other.right and other.left <= @right and @top <= other.bottom and other.top <= @bottom
}

pub fn Bounds.encloses(self, other: Bounds) -> Bool {
  @left <= other.left and other.right <= @right and @top <= other.top and other.bottom <= @bottom
}

pub fn Bounds.joined(self, other: Bounds) -> Bounds {
  Bounds {
    left: min(@left, other.left),
    top: min(@top, other.top),
    right: max(@right, other.right),
    bottom: max(@bottom, other.bottom),
  }
}

// A straight line, which includes both of its ends.
pub data Segment { from: Point, to: Point }

pub fn Segment.new(from: Point, to: Point) -> Segment { Segment { from, to } }

pub fn Segment.bounds(self) -> Bounds {
  Bounds {
    left: min(@from.x, @to.x),
    top: min(@from.y, @to.y),
    right: max(@from.x, @to.x),
    bottom: max(@from.y, @to.y),
  }
}

// Dragging a bend asks this millions of times, so it doesn't build the segment's bounds.
pub fn Segment.is_outside(self, bounds: Bounds) -> Bool {
  claim result == not @bounds().overlaps(bounds)

  (@from.x < bounds.left and @to.x < bounds.left)
    or (@from.x > bounds.right and @to.x > bounds.right)
    or (@from.y < bounds.top and @to.y < bounds.top)
    or (@from.y > bounds.bottom and @to.y > bounds.bottom)
}

// This is positive for a point to the right of the segment's line, and zero for a point on it.
pub fn Segment.side(self, point: Point) -> SafeInt {
  (@to.x - @from.x) * (point.y - @from.y) - (@to.y - @from.y) * (point.x - @from.x)
}

fn Segment.is_to_one_side_of(self, line: Segment) -> Bool {
  (first, second) = (line.side(@from), line.side(@to))
  (first > 0 and second > 0) or (first < 0 and second < 0)
}

// Whether the two cross or touch.
pub fn Segment.meets(self, other: Segment) -> Bool {
  not @is_outside(other.bounds())
    and not @is_to_one_side_of(other)
    and not other.is_to_one_side_of(self)
}

// The place that's `part / whole` of the way along a segment, multiplied by `whole`.
spec fn along(segment: Segment, part: Int, whole: Int) -> (Int, Int) {
  (
    segment.from.x * (whole - part) + segment.to.x * part,
    segment.from.y * (whole - part) + segment.to.y * part,
  )
}

// The rules about views, cliffs and pits all rest on `meets`. It never misses a place that two
// segments share, even one that lies between the grid's points.
pub proof fn no_meeting_is_missed(a: Segment, b: Segment, a_part: Int, b_part: Int, whole: Int) {
  require whole > 0, 0 <= a_part <= whole, 0 <= b_part <= whole
  require along(a, a_part, whole) == along(b, b_part, whole)
  claim a.meets(b)

  spans_overlap(a.from.x, a.to.x, a_part, b.from.x, b.to.x, b_part, whole)
  spans_overlap(a.from.y, a.to.y, a_part, b.from.y, b.to.y, b_part, whole)
  reaches_the_line(a, b, a_part, b_part, whole)
  reaches_the_line(b, a, b_part, a_part, whole)
}

spec data Meeting { a_part: Int, b_part: Int, whole: Int }

spec fn meet_at(a: Segment, b: Segment, at: Meeting) -> Bool {
  at.whole > 0
    and 0 <= at.a_part <= at.whole
    and 0 <= at.b_part <= at.whole
    and along(a, at.a_part, at.whole) == along(b, at.b_part, at.whole)
}

spec fn have_a_place_in_common(a: Segment, b: Segment) -> Bool {
  any at: Meeting { meet_at(a, b, at) }
}

// Nor does it give a false alarm, which would sink a rover or hide a landmark for no reason.
pub proof fn no_meeting_is_imagined(a: Segment, b: Segment) {
  require a.meets(b)
  claim have_a_place_in_common(a, b)

  // Either their lines cross, or they lie along one line and one of them holds an end of the other.
  if b.side(a.from) != b.side(a.to) {
    lines_cross(a, b)
  } else {
    one_holds_an_end(a, b)
    if spans(a, b.from) {
      end_lies_on(a, b, b.from)
    } else if spans(a, b.to) {
      end_lies_on(a, b, b.to)
    } else if spans(b, a.from) {
      end_lies_on(b, a, a.from)
    } else {
      end_lies_on(b, a, a.to)
    }
  }
}
