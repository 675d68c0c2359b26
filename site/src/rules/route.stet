// A route is the player's line, as waypoints that are one step apart. The first is its start.
import ./grid { Point }
import ./terrain { on_the_map }
import ./vector { Vector }

part route_proofs

pub const meters_per_step = 5

// Waypoints are rounded, so a step's length is allowed to be a micrometer out.
pub spec fn is_one_step(from: Vector, to: Vector) -> Bool {
  opaque
  (from.distance_to(to) - 5.0).abs() <= 1e-6
}

pub spec fn is_on_the_grid(place: Vector) -> Bool {
  place.x.abs() <= 2000.0 and place.y.abs() <= 2000.0
}

pub spec fn has_arrived(end: Vector, goal: Vector) -> Bool {
  opaque
  end.distance_to(goal) <= F64(meters_per_step) + 0.001
}

pub spec fn is_route(waypoints: [Vector]) -> Bool {
  waypoints.size >= 1
    and every waypoint in waypoints { is_on_the_grid(waypoint) }
    and every step in 1..waypoints.size { is_one_step(waypoints[step - 1], waypoints[step]) }
}

// The length in meters of the line's first steps, as a ruler would measure it.
pub spec fn measured_length(waypoints: [Vector], step_count: Int) -> F64 {
  if not 0 < step_count < waypoints.size { return 0.0 }
  measured_length(waypoints, step_count - 1)
    + waypoints[step_count - 1].distance_to(waypoints[step_count])
}

pub type Route { pub readonly waypoints: List<Vector> }
  claim is_route(@waypoints)

pub fn Route.new(take waypoints: List<Vector>) -> Route {
  proved require is_route(waypoints)

  Route { waypoints }
}

// For waypoints that come from outside, and may be anything.
pub fn Route.of(waypoints: [Vector]) -> Route? {
  claim (result is not none) == is_route(waypoints)
  claim if result is some(route) { identical(route.waypoints, waypoints) }

  if waypoints.is_empty() { return none }
  if not waypoints.all(place => place.x.abs() <= 2000.0 and place.y.abs() <= 2000.0) { return none }
  for step in 1..waypoints.size {
    length = waypoints[step - 1].distance_to(waypoints[step])
    if not ((length - F64(meters_per_step)).abs() <= 1e-6) { return none }
  }

  Route { waypoints }
}

pub fn Route.start(self) -> Vector { @waypoints[0] }
pub fn Route.end(self) -> Vector { @waypoints[@waypoints.size - 1] }

pub spec fn Route.continues(self, earlier: Route) -> Bool {
  @waypoints.size >= earlier.waypoints.size
    and every step, waypoint in earlier.waypoints { identical(@waypoints[step], waypoint) }
}

// Continues the route straight toward a place, until that's less than a step away.
pub fn extended(take route: Route, toward: Vector) -> Route {
  spec earlier = old route.waypoints
  claim never panics
  claim result.waypoints.size >= earlier.size
  claim every step, waypoint in earlier { identical(result.waypoints[step], waypoint) }
  claim if is_on_the_grid(on_the_map(toward)) { has_arrived(result.end(), on_the_map(toward)) }

  goal = on_the_map(toward)
  end = route.end()
  step_count = whole_steps(end, goal) else return route
  for count in 1..=step_count {
    invariant is_route(route.waypoints)
    invariant identical(
      route.waypoints[route.waypoints.size - 1],
      steps_toward(end, goal, count - 1),
    )

    proof each_step_is_one_step(end, goal, count, step_count)
    route.waypoints.push(steps_toward(end, goal, count))
  }

  proof whole_steps_arrive(end, goal, step_count)
  route
}

// Continues the route along another, which starts where it ends.
pub fn joined(take route: Route, rest: Route) -> Route {
  require rest.start() == route.end()
  claim result.continues(old route)

  proof if rest.waypoints.size > 1 {
    equal_places_step_alike(rest.start(), route.end(), rest.waypoints[1])
  }

  route.waypoints.extend(rest.waypoints[1..])
  route
}

// This is none if the goal isn't a number, as when the map has no size on the screen.
fn whole_steps(from: Vector, goal: Vector) -> Int? {
  proved require is_on_the_grid(from), not (goal.x.abs() > 1000.0 or goal.y.abs() > 1000.0)
  claim if is_on_the_grid(goal) { result is not none }
  claim if result is some(count) { is_whole_steps(from, goal, count) }

  (from.distance_to(goal) / F64(meters_per_step)).floor().to_int()
}

fn steps_toward(from: Vector, goal: Vector, count: Int) -> Vector {
  if count == 0 { return from }
  from + (goal - from).with_length(F64(meters_per_step)) * F64(count)
}

expect extended(Route([Vector(10.0, 10.0)]), Vector(17.0, 10.0)).waypoints
  == [Vector(10.0, 10.0), Vector(15.0, 10.0)]

expect extended(Route([Vector(10.0, 10.0)]), Vector(10.0, 10.0)).waypoints.size == 1
expect extended(Route([Vector(20.0, 10.0)]), Vector(-500.0, 10.0)).end() == Vector(10.0, 10.0)
expect extended(Route([Vector(10.0, 10.0)]), Vector(F64.nan(), 50.0)).waypoints.size == 1
