// A day's plan: the player's line, and what every possible rover does along it. A plan is never
// told which of them is real, so the preview can't give that away.
import random { Rng }
import ./dice { Dice }
import ./grid { Point }
import ./route {
  Route, equal_places_step_alike, is_on_the_grid, is_one_step, measured_length, meters_per_step,
  steps_add_up,
}
import ./rover { Rover }
import ./terrain { Terrain }
import ./vector { Vector }

pub const rover_count = 300

pub type RoverIndex = Int where 0 <= it < rover_count
pub type Cloud = List<Rover> where it.size == rover_count

// One waypoint, and all the possible rovers once they've driven to it.
pub data Frame { waypoint: Vector, cloud: Cloud }

spec fn follows(next: Frame, earlier: Frame, terrain: Terrain) -> Bool {
  every index in 0..rover_count {
    identical(
      next.cloud[index],
      earlier.cloud[index].stepped(terrain.ground, terrain.landmarks, next.waypoint),
    )
  }
}

pub type Plan {
  pub readonly terrain: Terrain,
  pub readonly max_steps: u16,
  pub readonly frames: List<Frame>,
}
  claim 1 <= @frames.size <= @max_steps + 1
  // The battery is counted in steps, so each step has to be the same number of meters.
  claim every frame in @frames { is_on_the_grid(frame.waypoint) }
  claim every step in 1..@frames.size {
    is_one_step(@frames[step - 1].waypoint, @frames[step].waypoint)
  }
  // However the line was drawn, undone and redrawn, the preview is never out of date.
  claim every step in 1..@frames.size { follows(@frames[step], @frames[step - 1], @terrain) }
  // A rover that gets stuck stays stuck, so the last frame has them all.
  claim every frame in @frames {
    every index in 0..rover_count {
      if frame.cloud[index].is_stuck { @frames[@frames.size - 1].cloud[index].is_stuck }
    }
  }

// The line and every rover start at this place, and no rover is stuck or in doubt yet.
pub spec fn Plan.starts_at(self, start: Point) -> Bool {
  identical(@frames[0].waypoint, start.meters()) and every rover in @frames[0].cloud {
    rover.position == start and rover.drift == Vector {} and not rover.is_stuck
  }
}

pub fn Plan.new(take terrain: Terrain, start: Point, max_steps: u16, edit rng: Rng) -> Plan {
  claim result.frames.size == 1 and result.starts_at(start)

  cloud = List.filled_by(rover_count, _ => Rover(start, Dice(edit rng)))
  Plan { terrain, max_steps, frames: [Frame { waypoint: start.meters(), cloud }] }
}

pub fn Plan.step_count(self) -> Int { @frames.size - 1 }
pub fn Plan.last_frame(self) -> read Frame { @frames[@frames.size - 1] }

pub fn Plan.route(self) -> Route {
  claim never panics
  claim result.waypoints.size == @frames.size and @is_drawn_along(result)

  Route(@frames.map(frame => frame.waypoint))
}

pub fn Plan.battery_meters(self) -> Int { Int(@max_steps) * meters_per_step }

pub fn Plan.meters_left(self) -> Int {
  claim never panics

  // What's left and what's been drawn add up to a full battery.
  spec drawn = measured_length(@frames.map(frame => frame.waypoint), @frames.size - 1)
  claim result >= 0 and (drawn + F64(result) - F64(@battery_meters())).abs() <= 0.1

  proof steps_add_up(@frames.map(frame => frame.waypoint), @frames.size - 1)
  (@max_steps - @step_count()) * meters_per_step
}

// The plan's line is the route, up to where the battery runs out.
pub spec fn Plan.is_drawn_along(self, route: Route) -> Bool {
  @frames.size == min(route.waypoints.size, @max_steps + 1)
    and every step, frame in @frames { frame.waypoint == route.waypoints[step] }
}

// Takes as much of the route as the battery allows. Only the part that has changed is driven again.
pub fn Plan.follow(edit self, route: Route) {
  // A line from anywhere else would begin with a jump that the battery didn't pay for.
  require route.start() == @frames[0].waypoint
  claim @is_drawn_along(route)
  claim identical(@frames[0], old @frames[0])
  claim every last in 0..min(old @frames.size, route.waypoints.size) {
    if every step in 0..=last { old @frames[step].waypoint == route.waypoints[step] } {
      identical(@frames[..last + 1], old @frames[..last + 1])
    }
  }

  line = route.waypoints
  var kept = 1
  while kept < min(line.size, @frames.size) and @frames[kept].waypoint == line[kept] { kept += 1 }
  @frames.truncate(kept)
  for step in kept..min(line.size, Int(@max_steps) + 1) {
    proof equal_places_step_alike(line[step - 1], @frames[step - 1].waypoint, line[step])
    @add_step(line[step])
  }
}

fn Plan.add_step(edit self, waypoint: Vector) {
  require @frames.size <= @max_steps
  proved require is_on_the_grid(waypoint), is_one_step(@frames[@frames.size - 1].waypoint, waypoint)

  cloud =
    @last_frame().cloud.map(rover => rover.stepped(@terrain.ground, @terrain.landmarks, waypoint))
  @frames.push(Frame { waypoint, cloud })
}

// Two plans that start alike and have the same line show the same rovers at every step, however
// each was drawn, undone and redrawn.
pub proof fn the_line_decides(a: Plan, b: Plan, steps: Int) {
  require identical(a.terrain, b.terrain), identical(a.frames[0], b.frames[0])
  require 0 <= steps < min(a.frames.size, b.frames.size)
  require every step in 0..=steps { identical(a.frames[step].waypoint, b.frames[step].waypoint) }
  claim every step in 0..=steps { identical(a.frames[step], b.frames[step]) }

  if steps > 0 { the_line_decides(a, b, steps - 1) }
}

// What one of the possible rovers does, from the start to the end of the line.
pub fn Plan.track(self, index: RoverIndex) -> List<Rover> {
  @frames.map(frame => frame.cloud[index])
}

pub spec fn Plan.gets_stuck(self, index: Int) -> Bool {
  0 <= index < rover_count and any frame in @frames { frame.cloud[index].is_stuck }
}

// The number of rovers that get stuck anywhere along the line.
pub fn Plan.risk(self) -> Int {
  claim result == range_list(0, rover_count).count(index => @gets_stuck(index))
  claim every rover in @last_frame().cloud {
    if rover.is_stuck { result > 0 } else { result < rover_count }
  }

  cloud = @last_frame().cloud
  var stuck = 0
  for index in 0..rover_count {
    if cloud[index].is_stuck { stuck += 1 }
  }

  stuck
}

// The number of rovers that are stuck once they've driven to a waypoint, or as far as they can.
pub spec fn Plan.stuck_by(self, step: Int) -> Int {
  @frames[step.clamp(0, @frames.size - 1)].cloud.count(rover => rover.is_stuck)
}

// The number of rovers that are trapped by the steps between two waypoints. A step that's beyond
// the battery's reach traps none.
pub fn Plan.risk_between(self, from: Int, to: Int) -> Int {
  require 0 <= from <= to
  claim result == @stuck_by(to) - @stuck_by(from)

  (before, after) = (@frames[min(from, @step_count())], @frames[min(to, @step_count())])
  after.cloud.count(rover => rover.is_stuck) - before.cloud.count(rover => rover.is_stuck)
}
