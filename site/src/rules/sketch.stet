// The line as the player made it: legs that lead from bend to bend, however far the battery lasts.
// Its steps are laid afresh from those each time, so no amount of adjusting wears a curve down.
import json { Json }
import ./limit
import ./route { Route, extended, is_on_the_grid, joined, meters_per_step }
import ./terrain { on_the_map }
import ./vector { Vector }

// A drag leaves a bend every 80 m.
pub const steps_between_bends = 16

// A leg that was dragged has the waypoints that were drawn, from its start. Any other is straight.
pub data Leg { bend: Vector, curve: List<Vector> = [] }
pub Leg is Json

// The line that some legs make, one after another.
spec fn laid(start: Vector, legs: [Leg]) -> Route {
  require is_on_the_grid(start)

  last = legs.last() else return Route([start])
  with_leg(laid(start, legs[..legs.size - 1]), last)
}

// The line that's drawn by clicking on their bends, in order.
spec fn clicked_in_order(start: Vector, legs: [Leg]) -> Route {
  require is_on_the_grid(start)

  last = legs.last() else return Route([start])
  extended(clicked_in_order(start, legs[..legs.size - 1]), last.bend)
}

// The numbers here and in Sketch's claims are bare, so that they're independent of limit.stet's
// constants, which they check. Leave them so.
pub spec fn is_within_limit(start: Vector, legs: [Leg]) -> Bool {
  require is_on_the_grid(start)

  legs.size <= 500
    and 5 * (laid(start, legs).waypoints.size - 1) <= 10_000
    and legs.sum(leg => leg.curve.size) <= 8500
}

spec fn reaches(route: Route, joint: Int, earlier: Route) -> Bool {
  joint == earlier.waypoints.size - 1 and route.continues(earlier)
}

pub type Sketch {
  pub readonly start: Vector,
  pub readonly legs: List<Leg>,
  pub readonly route: Route,
  // Leg `i` runs from step `joints[i]` of the route to step `joints[i + 1]`.
  pub readonly joints: List<Int>,
}
  claim is_on_the_grid(@start)
    and identical(@route.start(), @start)
    and identical(@route, laid(@start, @legs))
  // No line has over 500 bends, 10,000 m or 8,500 waypoints in its curves, however it came to be.
  claim @legs.size <= 500 and 5 * (@route.waypoints.size - 1) <= 10_000
  claim @legs.sum(leg => leg.curve.size) <= 8500
  claim @joints.size == @legs.size + 1
  claim @joints[0] == 0 and @joints[@legs.size] == @route.waypoints.size - 1
  claim every leg in 0..@legs.size { @joints[leg] <= @joints[leg + 1] }
  claim every count, joint in @joints { reaches(@route, joint, laid(@start, @legs[..count])) }
  // However it was adjusted, a line of straight legs is the one that clicking its bends would draw.
  claim if every leg in @legs { leg.curve.is_empty() } {
    identical(@route, clicked_in_order(@start, @legs))
  }

// The two have the same first few legs, and the same steps along them.
pub spec fn Sketch.shares_legs(self, other: Sketch, count: Int) -> Bool {
  0 <= count <= min(@legs.size, other.legs.size)
    and identical(@legs[..count], other.legs[..count])
    and @joints[count] == other.joints[count]
    and every step in 0..=@joints[count] {
      identical(@route.waypoints[step], other.route.waypoints[step])
    }
}

pub fn Sketch.new(start: Vector) -> Sketch {
  require start.x.abs() <= 2000.0 and start.y.abs() <= 2000.0
  claim never panics
  claim identical(result.start, start) and result.legs.is_empty()

  Sketch { start, legs: [], route: Route([start]), joints: [0] }
}

pub fn Sketch.along(start: Vector, take legs: List<Leg>) -> Sketch {
  require start.x.abs() <= 2000.0 and start.y.abs() <= 2000.0
  claim never panics
  claim succeeds == is_within_limit(start, old legs)
  claim if succeeds {
    identical(result.start, start) and identical(result.legs, old legs)
  }

  limit.check_legs(legs)
  var route = Route([start]), joints: List<Int> = [0]
  for index, leg in legs {
    invariant identical(route.start(), start) and identical(route, laid(start, legs[..index]))
    invariant joints.size == index + 1
      and joints[0] == 0
      and joints[index] == route.waypoints.size - 1
    invariant every count, joint in joints { reaches(route, joint, laid(start, legs[..count])) }
    invariant if every earlier in legs[..index] { earlier.curve.is_empty() } {
      identical(route, clicked_in_order(start, legs[..index]))
    }

    route = with_leg(route, leg)
    joints.push(route.waypoints.size - 1)
  }

  limit.check_length(route)
  Sketch { start, legs, route, joints }
}

pub fn Sketch.cleared(self) -> Sketch {
  claim never panics

  Sketch(@start)
}

// A curve is just as it was drawn if it starts where it did. If an earlier leg has shifted its
// start by part of a step, it aims at each of its corners in turn.
fn with_leg(take route: Route, leg: Leg) -> Route {
  claim result.continues(old route)
  claim if leg.curve.is_empty() { identical(result, extended(old route, leg.bend)) }

  if Route.of(leg.curve) is some(drawn) and drawn.start() == route.end() {
    return joined(route, drawn)
  }

  extended(limit.extended_through(route, corners_of(leg.curve)), leg.bend)
}

// Rounding makes a straight stretch wobble by far less than a micrometer.
fn corners_of(curve: [Vector]) -> List<Vector> {
  var corners = List<Vector>()
  for step in 1..curve.size - 1 {
    midway = curve[step - 1].toward(curve[step + 1], 0.5)
    if curve[step].distance_to(midway) > 1e-6 { corners.push(curve[step]) }
  }

  corners
}

pub fn Sketch.clicked(self, place: Vector) -> Sketch {
  claim never panics

  spec longer = extended(@route, on_the_map(place))
  spec adds_a_step = longer.waypoints.size > @route.waypoints.size
  spec more_legs = @legs + [Leg { bend: on_the_map(place) }]
  claim fails == (adds_a_step and not is_within_limit(@start, more_legs))
  claim if succeeds { identical(result.route, longer) }
  claim if succeeds {
    identical(result.legs, if adds_a_step { more_legs } else { @legs })
  }

  bend = on_the_map(place)
  if extended(@route, bend).waypoints.size == @route.waypoints.size { return self }
  Sketch.along(@start, @legs + [Leg { bend }])
}

// Carries on a drag to a place. The first `fixed` legs were there once it had been pressed, and the
// rest are its own.
pub fn Sketch.dragged(self, fixed: Int, place: Vector) -> Sketch {
  require 0 <= fixed <= @legs.size
  claim never panics

  trail = extended(@route, place).waypoints[@joints[fixed]..]
  Sketch.along(@start, @legs[..fixed] + legs_along(trail, place))
}

// Cuts a drag's waypoints into legs. The last bend is where the drag was aimed when it ended.
pub fn legs_along(trail: [Vector], aim: Vector) -> List<Leg> {
  var legs = List<Leg>()
  for first in 0..trail.size - 1 by steps_between_bends {
    last = min(first + steps_between_bends, trail.size - 1)
    bend = on_the_map(if last == trail.size - 1 { aim } else { trail[last] })
    legs.push(Leg { bend, curve: trail[first..last + 1] })
  }

  legs
}

pub fn Sketch.with_bend_moved(self, bend: Int, place: Vector) -> Sketch {
  require 0 <= bend < @legs.size
  claim never panics
  claim if succeeds { result.shares_legs(self, bend) }

  @spliced(bend, [Leg { bend: on_the_map(place) }], bend + 1)
}

// The new bend divides the given leg, and so takes its number.
pub fn Sketch.with_bend_added(self, leg: Int, place: Vector) -> Sketch {
  require 0 <= leg < @legs.size
  claim never panics
  claim if succeeds { result.shares_legs(self, leg) }

  @spliced(leg, [Leg { bend: on_the_map(place) }], leg)
}

pub fn Sketch.with_bend_removed(self, bend: Int) -> Sketch {
  require 0 <= bend < @legs.size
  claim never panics
  claim if succeeds { result.shares_legs(self, bend) }

  @spliced(bend, [], bend + 1)
}

// Puts some legs in place of those from `from` up to `to`, and straightens the one that comes next.
fn Sketch.spliced(self, from: Int, middle: [Leg], to: Int) -> Sketch {
  require 0 <= from <= to <= @legs.size
  claim if succeeds { result.shares_legs(self, from) }

  var later: List<Leg> = @legs[to..]
  if not later.is_empty() { later[0].curve.clear() }
  Sketch.along(@start, @legs[..from] + middle + later)
}

pub fn Sketch.halfway_along(self, leg: Int) -> Vector {
  doubled = @joints[leg] + @joints[leg + 1]
  @route.waypoints[doubled / 2].toward(@route.waypoints[doubled.ceil_div(2)], 0.5)
}

pub fn Sketch.bend_near(self, place: Vector, reach: F64) -> Int? {
  nearest(@legs.map(leg => leg.bend.distance_to(place)), reach)
}

pub fn Sketch.leg_near(self, place: Vector, reach: F64) -> Int? {
  waypoints = @route.waypoints
  distances = List.filled_by(waypoints.size - 1, step => {
    place.distance_to_stretch(waypoints[step], waypoints[step + 1])
  })

  step = try nearest(distances, reach)
  @joints.find_last_where(joint => joint <= step)
}

// The later of a tie wins.
fn nearest(distances: [F64], reach: F64) -> Int? {
  var found: Int? = none, least = reach
  for index, distance in distances {
    if distance <= least { (found, least) = (index, distance) }
  }

  found
}
