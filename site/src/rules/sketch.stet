// The line as the player made it: legs that lead from bend to bend, however far the battery lasts.
// Its steps are laid afresh from those each time, so no amount of adjusting wears a curve down.
import json { Json }
import ./route { Route, extended, is_on_the_grid, joined }
import ./terrain { on_the_map }
import ./vector { Vector }

// A drag leaves a bend every 80 m.
const steps_between_bends = 16

// A leg that was dragged has the waypoints that were drawn, from its start. Any other is straight.
pub data Leg { bend: Vector, curve: List<Vector> = [] }
pub Leg is Json

pub type Sketch { pub readonly start: Vector, pub readonly legs: List<Leg> }
  claim is_on_the_grid(@start)

pub fn Sketch.new(start: Vector, take legs: List<Leg> = []) -> Sketch {
  require start.x.abs() <= 2000.0 and start.y.abs() <= 2000.0

  Sketch { start, legs }
}

pub fn Sketch.cleared(self) -> Sketch {
  claim never panics

  Sketch { start: @start, legs: [] }
}

pub fn Sketch.route(self) -> Route {
  var route = Route([@start])
  for leg in @legs { route = with_leg(route, leg) }
  route
}

// The step at which the line reaches the rover's start, and then each bend. So leg `i` runs from
// step `i` of these to step `i + 1`.
pub fn Sketch.joints(self) -> List<Int> {
  var route = Route([@start]), joints: List<Int> = [0]
  for leg in @legs {
    route = with_leg(route, leg)
    joints.push(route.waypoints.size - 1)
  }

  joints
}

// A curve is just as it was drawn if it starts where it did. If an earlier leg has shifted its
// start by part of a step, it aims at each of its corners in turn.
fn with_leg(take route: Route, leg: Leg) -> Route {
  if Route.of(leg.curve) is some(drawn) and drawn.start() == route.end() {
    return joined(route, drawn)
  }

  for corner in corners_of(leg.curve) { route = extended(route, corner) }
  extended(route, leg.bend)
}

// Rounding makes a straight stretch wobble by far less than a micrometer.
fn corners_of(curve: [Vector]) -> List<Vector> {
  var corners = List<Vector>()
  for step in 1..curve.size - 1 {
    midway = curve[step - 1].toward(curve[step + 1], 0.5)
    if curve[step].distance_to(midway) > 1e-6 { corners.push(curve[step]) }
  }

  corners
}

pub fn Sketch.clicked(take self, place: Vector) -> Sketch {
  route = @route()
  if extended(route, place).waypoints.size > route.waypoints.size {
    @legs.push(Leg { bend: on_the_map(place) })
  }

  self
}

// Carries on a drag to a place. The first `fixed` legs were there once it had been pressed, and the
// rest are its own.
pub fn Sketch.dragged(self, fixed: Int, place: Vector) -> Sketch {
  pressed = Sketch { start: @start, legs: @legs[..fixed] }
  trail = extended(@route(), place).waypoints[pressed.route().waypoints.size - 1..]
  Sketch { start: @start, legs: pressed.legs + legs_along(trail, place) }
}

// Cuts a drag's waypoints into legs. The last bend is where the drag was aimed when it ended.
pub fn legs_along(trail: [Vector], aim: Vector) -> List<Leg> {
  var legs = List<Leg>()
  for first in 0..trail.size - 1 by steps_between_bends {
    last = min(first + steps_between_bends, trail.size - 1)
    bend = on_the_map(if last == trail.size - 1 { aim } else { trail[last] })
    legs.push(Leg { bend, curve: trail[first..last + 1] })
  }

  legs
}

pub fn Sketch.with_bend_moved(take self, bend: Int, place: Vector) -> Sketch {
  require 0 <= bend < @legs.size

  @legs[bend] = Leg { bend: on_the_map(place) }
  straighten(edit @legs, bend + 1)
  self
}

// The new bend divides the given leg, and so takes its number.
pub fn Sketch.with_bend_added(take self, leg: Int, place: Vector) -> Sketch {
  require 0 <= leg < @legs.size

  @legs.insert(leg, Leg { bend: on_the_map(place) })
  straighten(edit @legs, leg + 1)
  self
}

pub fn Sketch.with_bend_removed(take self, bend: Int) -> Sketch {
  require 0 <= bend < @legs.size

  _ = @legs.remove(bend)
  straighten(edit @legs, bend)
  self
}

// The last bend has no leg after it.
fn straighten(edit legs: List<Leg>, leg: Int) {
  if leg < legs.size { legs[leg].curve.clear() }
}

pub fn Sketch.halfway_along(self, leg: Int) -> Vector {
  (waypoints, joints) = (@route().waypoints, @joints())
  doubled = joints[leg] + joints[leg + 1]
  waypoints[doubled / 2].toward(waypoints[doubled.ceil_div(2)], 0.5)
}

pub fn Sketch.bend_near(self, place: Vector, reach: F64) -> Int? {
  nearest(@legs.map(leg => leg.bend.distance_to(place)), reach)
}

pub fn Sketch.leg_near(self, place: Vector, reach: F64) -> Int? {
  waypoints = @route().waypoints
  distances = List.filled_by(waypoints.size - 1, step => {
    place.distance_to_stretch(waypoints[step], waypoints[step + 1])
  })

  step = try nearest(distances, reach)
  @joints().find_last_where(joint => joint <= step)
}

// The later of a tie wins.
fn nearest(distances: [F64], reach: F64) -> Int? {
  var found: Int? = none, least = reach
  for index, distance in distances {
    if distance <= least { (found, least) = (index, distance) }
  }

  found
}
