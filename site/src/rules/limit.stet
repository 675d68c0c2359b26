// The limit on a line. Sketch.along lays every line, and applies this before, during and after the
// laying, so that a forged link is refused quickly whatever it holds.
//
// The claims in sketch.stet give 500, 10,000 and 8,500 as bare numbers, on purpose. If they used
// these constants, a slip in one would change the claim along with the code, and go unnoticed.
import ./route { Route, extended, meters_per_step }
import ./sketch { Leg, steps_between_bends }
import ./vector { Vector }

pub const max_bends = 500
pub const max_meters = 10_000

// This is all that the most bends can have been dragged through. Only a forged line has more, and
// its waypoints cost time even if they're too close together to add any length.
const max_curve_waypoints = max_bends * (steps_between_bends + 1)

// The line would have too many bends, too many meters or too many waypoints in its curves.
pub data OverTheLimit {}

// Before: what can be counted without laying a step.
pub fn check_legs(legs: [Leg]) {
  if legs.size > max_bends or legs.sum(leg => leg.curve.size) > max_curve_waypoints {
    fail OverTheLimit {}
  }
}

// During: heads for each of a curve's corners in turn, but gives up once the line is sure to be
// refused, since a forged curve could go on for millions of steps.
pub fn extended_through(take route: Route, corners: [Vector]) -> Route {
  claim result.continues(old route)
  claim if corners.is_empty() { identical(result, old route) }

  for corner in corners {
    if is_too_long(route) { break }
    route = extended(route, corner)
  }

  route
}

// After: the length, which is known only once the steps are laid.
pub fn check_length(route: Route) {
  if is_too_long(route) { fail OverTheLimit {} }
}

fn is_too_long(route: Route) -> Bool { route.waypoints.size - 1 > max_meters / meters_per_step }
