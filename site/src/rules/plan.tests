import ./helpers { at, box, spire }
import ./route { extended }
import ./terrain { Ground }

// A pit covers the southern half of the map, beyond 200 meters of sand.
fn new_plan(max_steps: u16 = 80) -> Plan {
  ground = Ground { sands: [box(0.0, 0.0, 300.0, 600.0)], pits: [box(300.0, 310.0, 960.0, 600.0)] }
  var rng = random.new(1)
  Plan(
    Terrain { ground, landmarks: [spire(200.0, 100.0, 80)] },
    at(100.0, 300.0),
    max_steps,
    edit rng,
  )
}

fn Plan.draw_to(edit self, x: F64, y: F64) { @follow(extended(@route(), Vector(x, y))) }

test "the risk is the number of tracks that enter the pit" {
  var plan = new_plan()
  expect plan.risk() == 0
  plan.draw_to(400.0, 300.0)
  var sunk = 0
  for index in 0..rover_count {
    places = plan.track(index).map(rover => rover.position.meters())
    if places.any(place => place.x >= 300.0 and place.y >= 310.0) { sunk += 1 }
  }

  expect plan.risk() == sunk and 80 < sunk < 150
}

test "a line that was redrawn has the same preview as one that was drawn once" {
  var direct = new_plan(), redrawn = new_plan()
  direct.draw_to(150.0, 300.0)
  direct.draw_to(200.0, 100.0)
  redrawn.draw_to(400.0, 300.0)
  redrawn.follow(direct.route())
  expect redrawn.frames == direct.frames
}

test "the line ends where the battery does" {
  var plan = new_plan(max_steps: 10)
  plan.draw_to(400.0, 300.0)
  plan.draw_to(400.0, 100.0)
  expect plan.step_count() == 10 and plan.last_frame().waypoint == Vector(150.0, 300.0)
}

// Some clicks are off the map, as a drag can be.
type Meters = Int where -100 <= it <= 1100

test "the meters that are drawn and the meters that are left add up" (
  clicks: List<(Meters, Meters)>,
) {
  var plan = new_plan(max_steps: 40)
  for (x, y) in clicks { plan.draw_to(F64(x), F64(y)) }
  var drawn = 0.0
  for step in 1..plan.frames.size {
    (from, to) = (plan.frames[step - 1].waypoint, plan.frames[step].waypoint)
    drawn += (to.x - from.x).hypot(to.y - from.y)
  }

  expect (drawn + F64(plan.meters_left())).is_near(200.0, 1e-6)
}
