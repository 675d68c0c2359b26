// Small maps for tests, measured in meters.
import ./grid { Point }
import ./outline { Outline }
import ./terrain { Landmark }
import ./vector { Vector }

pub fn at(x: F64, y: F64) -> Point { Point.nearest(Vector(x, y)) }

pub fn box(left: F64, top: F64, right: F64, bottom: F64) -> Outline {
  Outline([at(left, top), at(right, top), at(right, bottom), at(left, bottom)])
}

pub fn spire(x: F64, y: F64, range: u16) -> Landmark {
  Landmark { name: "Spire", kind: :spire, position: at(x, y), range }
}
