// Small maps, lines and tries for tests, measured in meters.
import ./expedition { Expedition }
import ./grid { Point }
import ./missions { MissionId }
import ./outline { Outline }
import ./sketch { Leg }
import ./terrain { Landmark }
import ./vector { Vector }

pub fn at(x: F64, y: F64) -> Point { Point.nearest(Vector(x, y)) }

pub fn box(left: F64, top: F64, right: F64, bottom: F64) -> Outline {
  Outline([at(left, top), at(right, top), at(right, bottom), at(left, bottom)])
}

pub fn spire(x: F64, y: F64, range: u16) -> Landmark {
  Landmark { name: "Spire", kind: :spire, position: at(x, y), range }
}

// Straight legs, whose bends are at each of two places in turn.
pub fn to_and_fro(count: Int, first: Vector, second: Vector) -> List<Leg> {
  List.filled_by(count, index => Leg { bend: if index % 2 == 0 { first } else { second } })
}

// Ten of these are over 10,000 m.
pub fn long_legs(count: Int) -> List<Leg> {
  to_and_fro(count, Vector(950.0, 590.0), Vector(10.0, 10.0))
}

// Even 500 of these are under 10,000 m.
pub fn short_legs(count: Int) -> List<Leg> {
  to_and_fro(count, Vector(200.0, 400.0), Vector(215.0, 400.0))
}

pub fn click(edit trip: Expedition, places: [(Int, Int)]) {
  for (x, y) in places { trip.draw(trip.sketch.clicked(Vector(F64(x), F64(y)))) }
}

// A new try, with these places clicked and nothing sent.
pub fn after_clicks(id: MissionId, seed: u32, places: [(Int, Int)]) -> Expedition {
  var trip = Expedition(id.mission(), seed)
  click(edit trip, places)
  trip
}
