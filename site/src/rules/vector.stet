import json { Json }

// A place or a movement on the map, in meters. x runs east and y runs south.
pub data Vector { x: F64 = 0.0, y: F64 = 0.0 }
pub Vector is vector
pub Vector is Json

pub fn Vector.new(x: F64, y: F64) -> Vector { Vector { x, y } }

pub fn Vector.at_angle(radians: F64) -> Vector { Vector(radians.cos(), radians.sin()) }

pub fn Vector.dot(self, other: Vector) -> F64 { @x * other.x + @y * other.y }
pub fn Vector.length(self) -> F64 { @dot(self).sqrt() }
pub fn Vector.angle(self) -> F64 { @y.atan2(@x) }
pub fn Vector.turned_right(self) -> Vector { Vector(-@y, @x) }

// The claims about a line's length measure it with this, so it has to be a true ruler.
pub fn Vector.distance_to(self, other: Vector) -> F64 {
  spec east = other.x - @x
  spec south = other.y - @y
  claim identical(result, (east * east + south * south).sqrt())

  (other - self).length()
}

// The place that's the given share of the way from here to `other`.
pub fn Vector.toward(self, other: Vector, share: F64) -> Vector { self + (other - self) * share }

// The distance to the nearest place on the straight line between two different places.
pub fn Vector.distance_to_stretch(self, from: Vector, to: Vector) -> F64 {
  share = (self - from).dot(to - from) / (to - from).dot(to - from)
  @distance_to(from.toward(to, share.clamp(0.0, 1.0)))
}

// A vector of zero has no direction, and stays zero.
pub fn Vector.with_length(self, length: F64) -> Vector {
  present = @length()
  if present == 0.0 { self } else { self * (length / present) }
}

pub fn Vector.limited_to(self, length: F64) -> Vector {
  if @length() <= length { self } else { @with_length(length) }
}

expect Vector(2.0, 3.0).distance_to_stretch(Vector {}, Vector(8.0, 0.0)) == 3.0
expect Vector(12.0, 3.0).distance_to_stretch(Vector {}, Vector(8.0, 0.0)) == 5.0
expect Vector(3.0, 4.0).with_length(10.0) == Vector(6.0, 8.0)
expect Vector {}.with_length(10.0) == Vector {}
expect Vector(3.0, 4.0).limited_to(10.0) == Vector(3.0, 4.0)
expect Vector(6.0, 8.0).limited_to(5.0) == Vector(3.0, 4.0)
expect Vector(1.0, 0.0).turned_right() == Vector(0.0, 1.0)
