// Why `meets` is true just when two segments have a place in common.
part of grid

proof fn blend_is_between(from: Int, to: Int, part: Int, whole: Int) {
  require 0 <= part <= whole
  claim min(from, to) * whole <= from * (whole - part) + to * part <= max(from, to) * whole
}

proof fn spans_overlap(a: Int, b: Int, first: Int, c: Int, d: Int, second: Int, whole: Int) {
  require whole > 0, 0 <= first <= whole, 0 <= second <= whole
  require a * (whole - first) + b * first == c * (whole - second) + d * second
  claim min(a, b) <= max(c, d) and min(c, d) <= max(a, b)
}

proof fn reaches_the_line(a: Segment, b: Segment, a_part: Int, b_part: Int, whole: Int) {
  require whole > 0, 0 <= a_part <= whole
  require along(a, a_part, whole) == along(b, b_part, whole)
  claim not a.is_to_one_side_of(b)

  // The shared place is on b's line, so the sides of a's two ends blend to zero.
  prove b.side(a.from) * (whole - a_part) + b.side(a.to) * a_part == 0

  blend_is_between(b.side(a.from), b.side(a.to), a_part, whole)
}

proof fn meeting_is_at(a: Segment, b: Segment, at: Meeting) {
  require meet_at(a, b, at)
  claim have_a_place_in_common(a, b) and have_a_place_in_common(b, a)

  prove meet_at(b, a, Meeting { a_part: at.b_part, b_part: at.a_part, whole: at.whole })
}

proof fn lines_cross(a: Segment, b: Segment) {
  require a.meets(b), b.side(a.from) != b.side(a.to)
  claim have_a_place_in_common(a, b)

  spec a_part = b.side(a.from)
  spec b_part = -a.side(b.from)
  spec whole = b.side(a.from) - b.side(a.to)
  prove whole == a.side(b.to) - a.side(b.from)
  prove along(a, a_part, whole) == along(b, b_part, whole)
  if whole > 0 {
    meeting_is_at(a, b, Meeting { a_part, b_part, whole })
  } else {
    meeting_is_at(a, b, Meeting { a_part: -a_part, b_part: -b_part, whole: -whole })
  }
}

spec fn spans(segment: Segment, point: Point) -> Bool {
  min(segment.from.x, segment.to.x) <= point.x <= max(segment.from.x, segment.to.x)
    and min(segment.from.y, segment.to.y) <= point.y <= max(segment.from.y, segment.to.y)
}

proof fn end_lies_on(a: Segment, b: Segment, end: Point) {
  require end == b.from or end == b.to, a.side(end) == 0, spans(a, end)
  claim have_a_place_in_common(a, b) and have_a_place_in_common(b, a)

  if a.from.x != a.to.x {
    spec whole = (a.to.x - a.from.x).abs()
    meeting_is_at(a, b, Meeting {
      a_part: (end.x - a.from.x).abs(),
      b_part: if end == b.from { 0 } else { whole },
      whole,
    })
  } else {
    spec whole = max((a.to.y - a.from.y).abs(), 1)
    meeting_is_at(a, b, Meeting {
      a_part: (end.y - a.from.y).abs(),
      b_part: if end == b.from { 0 } else { whole },
      whole,
    })
  }
}

proof fn one_holds_an_end(a: Segment, b: Segment) {
  require a.bounds().overlaps(b.bounds())
  require a.side(b.from) == 0, a.side(b.to) == 0, b.side(a.from) == 0, b.side(a.to) == 0
  claim spans(a, b.from) or spans(a, b.to) or spans(b, a.from) or spans(b, a.to)

  // Along one line, each of the four ends can be placed by a single coordinate.
  one_axis_decides(a, b.from)
  one_axis_decides(a, b.to)
  one_axis_decides(b, a.from)
  one_axis_decides(b, a.to)
}

proof fn one_axis_decides(line: Segment, point: Point) {
  require line.side(point) == 0

  spec left = min(line.from.x, line.to.x)
  spec right = max(line.from.x, line.to.x)
  claim if left < right and left <= point.x <= right { spans(line, point) }
  claim if left == right and line.from.y != line.to.y { point.x == left }
}
