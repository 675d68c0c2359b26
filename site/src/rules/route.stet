// A route is the player's line, as waypoints that are one step apart. The first is its start.
import ./terrain { on_the_map }
import ./vector { Vector }

pub const meters_per_step = 5

pub type Route = List<Vector> where not it.is_empty()

// Continues the route straight toward a place, until that's less than a step away.
pub fn extended(take route: Route, toward: Vector) -> Route {
  goal = on_the_map(toward)
  end = route[route.size - 1]
  step = (goal - end).with_length(F64(meters_per_step))
  step_count = (end.distance_to(goal) / F64(meters_per_step)).floor().to_int() else return route
  for count in 1..=step_count { route.push(end + step * F64(count)) }
  route
}

expect extended([Vector(10.0, 10.0)], Vector(17.0, 10.0))
  == [Vector(10.0, 10.0), Vector(15.0, 10.0)]

expect extended([Vector(10.0, 10.0)], Vector(10.0, 10.0)).size == 1
expect extended([Vector(20.0, 10.0)], Vector(-500.0, 10.0)).last() == Vector(10.0, 10.0)
