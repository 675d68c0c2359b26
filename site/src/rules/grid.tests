type Small = Int where 0 <= it <= 4

fn segment(x1: Small, y1: Small, x2: Small, y2: Small) -> Segment {
  Segment(Point { x: x1, y: y1 }, Point { x: x2, y: y2 })
}

// Tries every fraction at which two segments this small could meet.
fn share_a_place(a: Segment, b: Segment) -> Bool {
  for whole in 1..=32 {
    for i in 0..=whole {
      for j in 0..=whole {
        if a.from.x * (whole - i) + a.to.x * i == b.from.x * (whole - j) + b.to.x * j
            and a.from.y * (whole - i) + a.to.y * i == b.from.y * (whole - j) + b.to.y * j {
          return true
        }
      }
    }
  }

  false
}

test "segments meet just when they share a place" (
  a: (Small, Small, Small, Small),
  b: (Small, Small, Small, Small),
) {
  first = segment(a.0, a.1, a.2, a.3)
  second = segment(b.0, b.1, b.2, b.3)
  expect first.meets(second) == share_a_place(first, second)
}

test "segments on one line meet only if they overlap or touch" {
  expect segment(0, 0, 2, 2).meets(segment(2, 2, 4, 4))
  expect not segment(0, 0, 1, 1).meets(segment(2, 2, 4, 4))
}

test "a place is rounded to the nearest centimeter" {
  expect Point.nearest(Vector(1.236, -0.004)) == Point { x: 124, y: 0 }
  expect Point { x: 150, y: -25 }.meters() == Vector(1.5, -0.25)
}

test "a point exactly at the distance is within it" {
  origin = Point { x: 0, y: 0 }
  expect origin.is_within(5, Point { x: 300, y: 400 })
  expect not origin.is_within(5, Point { x: 300, y: 401 })
}
