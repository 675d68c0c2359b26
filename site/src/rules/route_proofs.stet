// Why rounding can't stretch a route's steps, or leave it short of its goal.
part of route

const step_length = F64(meters_per_step)

// This many steps fit between a place on the grid and a goal on the map.
spec fn is_whole_steps(from: Vector, goal: Vector, count: Int) -> Bool {
  opaque
  is_on_the_grid(from)
    and goal.x.abs() <= 1000.0
    and goal.y.abs() <= 1000.0
    and 0 <= count <= 2000
    and -1e-6 <= from.distance_to(goal) - step_length * F64(count) <= step_length + 1e-6
}

spec fn is_step_long(step: Vector) -> Bool {
  step.x.abs() <= 100.0
    and step.y.abs() <= 100.0
    and (step.dot(step) - step_length * step_length).abs() <= 1e-9
}

proof fn each_step_is_one_step(from: Vector, goal: Vector, count: Int, total: Int) {
  require is_whole_steps(from, goal, total), 1 <= count <= total
  claim is_on_the_grid(steps_toward(from, goal, count))
  claim is_one_step(steps_toward(from, goal, count - 1), steps_toward(from, goal, count))

  spec step = (goal - from).with_length(step_length)
  prove 4.0 <= from.distance_to(goal) <= 5000.0
  prove is_step_long(step)
  multiples_are_a_step_apart(from, step, count)
  stays_on_the_grid(from.x, goal.x, from.distance_to(goal), F64(count))
  stays_on_the_grid(from.y, goal.y, from.distance_to(goal), F64(count))
}

proof fn multiples_are_a_step_apart(from: Vector, step: Vector, count: Int) {
  require is_on_the_grid(from), is_step_long(step), 1 <= count <= 2000
  claim is_one_step(from, from + step * 1.0)
  claim is_one_step(from + step * F64(count - 1), from + step * F64(count))
}

proof fn stays_on_the_grid(from: F64, to: F64, distance: F64, count: F64) {
  require from.abs() <= 2000.0, to.abs() <= 1000.0, 4.0 <= distance <= 5000.0
  require 1.0 <= count <= 2000.0, step_length * count <= distance + 1e-5
  claim (from + (to - from) * (step_length / distance) * count).abs() <= 2000.0
}

proof fn whole_steps_arrive(from: Vector, goal: Vector, count: Int) {
  require is_whole_steps(from, goal, count)
  claim has_arrived(steps_toward(from, goal, count), goal)

  if count > 0 {
    spec step = (goal - from).with_length(step_length)
    spec share = (from.distance_to(goal) - step_length * F64(count)) / step_length
    spec gap = goal - (from + step * F64(count))
    prove is_step_long(step)
    prove (gap.x - step.x * share).abs() <= 1e-7
    prove (gap.y - step.y * share).abs() <= 1e-7
    part_of_a_step_is_shorter(gap, step, share)
  }
}

proof fn part_of_a_step_is_shorter(gap: Vector, step: Vector, share: F64) {
  require is_step_long(step), share.abs() <= 1.00001, gap.x.abs() <= 101.0, gap.y.abs() <= 101.0
  require (gap.x - step.x * share).abs() <= 1e-7, (gap.y - step.y * share).abs() <= 1e-7
  claim gap.length() <= step_length + 0.001

  prove (gap.dot(gap) - step.dot(step) * (share * share)).abs() <= 1e-4
}

// `==` can't tell 0.0 from -0.0, and neither can a step's length.
pub proof fn equal_places_step_alike(from: Vector, same: Vector, to: Vector) {
  require is_on_the_grid(from), is_on_the_grid(to), from == same, is_one_step(from, to)
  claim is_one_step(same, to)
}

pub proof fn steps_add_up(waypoints: [Vector], count: Int) {
  require is_route(waypoints), 0 <= count < waypoints.size, count <= u16.max_value()
  claim is_length_of_steps(measured_length(waypoints, count), count)

  if count > 0 {
    steps_add_up(waypoints, count - 1)
    one_more_step(
      measured_length(waypoints, count - 1),
      waypoints[count - 1],
      waypoints[count],
      count,
    )
  }
}

pub spec fn is_length_of_steps(meters: F64, count: Int) -> Bool {
  opaque
  0 <= count <= u16.max_value()
    and 0.0 <= meters <= 1e6
    and (meters - step_length * F64(count)).abs() <= 1.1e-6 * F64(count)
}

proof fn one_more_step(meters: F64, from: Vector, to: Vector, count: Int) {
  require 1 <= count <= u16.max_value(), is_length_of_steps(meters, count - 1)
  require is_on_the_grid(from), is_on_the_grid(to), is_one_step(from, to)
  claim is_length_of_steps(meters + from.distance_to(to), count)
}
