// Turns a few corners, given in meters, into outlines that look natural. The rules and the picture
// use the same outlines, so an edge is exactly where it's drawn.
import math { tau }
import ./grid { Point }
import ./outline { Outline }
import ./vector { Vector }

pub fn place(x: Int, y: Int) -> Point { Point.nearest(Vector(F64(x), F64(y))) }

// Rounds the corners off, as the wind does to a drift of sand.
pub fn drift(corners: [(Int, Int)]) -> Outline {
  var ring = ring_of(corners)
  for _ in 0..3 {
    ring = sides(ring).flat_map(((from, to)) => [from.toward(to, 0.25), from.toward(to, 0.75)])
  }

  outline_of(ring)
}

// A slightly lopsided oval.
pub fn hollow(x: Int, y: Int, width: Int, height: Int) -> Outline {
  outline_of(List.filled_by(28, index => {
    angle = tau * F64(index) / 28.0
    radius = 0.5 + 0.04 * (3.0 * angle + F64(x)).sin() + 0.03 * (2.0 * angle + F64(y)).sin()
    place(x, y).meters() + Vector(angle.cos() * F64(width), angle.sin() * F64(height)) * radius
  }))
}

// Breaks each side into short faces, which stand a little in or out.
pub fn crag(corners: [(Int, Int)]) -> Outline {
  var ring = List<Vector>()
  for (from, to) in sides(ring_of(corners)) {
    face_count = (from.distance_to(to) / 18.0).to_int_clamped(1, 100)
    ring.push(from)
    for face in 1..face_count {
      joint = from.toward(to, F64(face) / F64(face_count))
      offset = 3.0 * (joint.x * 12.9 + joint.y * 78.2).sin()
      ring.push(joint + (to - from).turned_right().with_length(offset))
    }
  }

  outline_of(ring)
}

fn ring_of(corners: [(Int, Int)]) -> List<Vector> { corners.map(((x, y)) => place(x, y).meters()) }

fn outline_of(ring: [Vector]) -> Outline { Outline(ring.map(corner => Point.nearest(corner))) }

fn sides(ring: [Vector]) -> List<(Vector, Vector)> {
  List.filled_by(ring.size, index => (ring[index], ring[(index + 1) % ring.size]))
}

test "a drift loses its corners, and a crag keeps them" {
  square = [(0, 0), (100, 0), (100, 100), (0, 100)]
  expect drift(square).contains(place(50, 5)) and not drift(square).contains(place(6, 6))
  expect crag(square).contains(place(6, 6)) and not crag(square).contains(place(50, -4))
}

test "a hollow is about as wide and as high as it's asked to be" {
  pit = hollow(200, 100, 100, 40)
  expect pit.contains(place(242, 100)) and not pit.contains(place(258, 100))
  expect pit.contains(place(200, 116)) and not pit.contains(place(200, 124))
}
