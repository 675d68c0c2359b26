import random
import ./helpers { at, box, spire }
import ./outline { Outline }

const everywhere = box(0.0, 0.0, 960.0, 600.0)

// Drives 200 rovers east from (100, 300), five meters at a step.
fn drive_east(meters: Int, ground: Ground, landmarks: [Landmark] = []) -> List<Rover> {
  var rng = random.new(7)
  var rovers = List.filled_by(200, _ => Rover(at(100.0, 300.0), Dice(edit rng)))
  for step in 1..=meters / 5 {
    waypoint = Vector(100.0 + 5.0 * F64(step), 300.0)
    rovers = rovers.map(rover => rover.stepped(ground, landmarks, waypoint))
  }

  rovers
}

fn mean_miss(rovers: [Rover], x: F64) -> F64 {
  rovers.sum(rover => rover.position.meters().distance_to(Vector(x, 300.0))) / F64(rovers.size)
}

test "sand spreads the rovers about five times as far as rock does" {
  on_rock = mean_miss(drive_east(200, Ground {}), 300.0)
  on_sand = mean_miss(drive_east(200, Ground { sands: [everywhere] }), 300.0)
  expect 4.0 < on_rock < 8.0
  expect 4.5 < on_sand / on_rock < 5.5
}

test "passing a landmark gathers the rovers" {
  ground = Ground { sands: [box(0.0, 0.0, 300.0, 600.0)] }
  expect mean_miss(drive_east(400, ground), 500.0) > 25.0
  expect mean_miss(drive_east(400, ground, landmarks: [spire(420.0, 300.0, 110)]), 500.0) < 2.0
}

test "a wall down the middle keeps a landmark from the rovers on its far side" {
  ground = Ground {
    sands: [box(0.0, 0.0, 300.0, 600.0)],
    cliffs: [box(310.0, 299.0, 900.0, 301.0)],
  }

  unaided = drive_east(500, ground)
  aided = drive_east(500, ground, landmarks: [spire(560.0, 260.0, 150)])
  expect 60 < aided.count(rover => rover.sighting == 0) < 140
  for index, rover in aided {
    is_north = rover.position.meters().y < 299.0 and rover.position.meters().x > 450.0
    expect (rover.sighting == 0) == is_north
    if not is_north { expect rover == unaided[index] }
  }
}

test "nosing into a cliff lines the rovers up along it, and leaves their doubt along it" {
  ground = Ground { sands: [box(0.0, 0.0, 300.0, 600.0)], cliffs: [box(400.0, 0.0, 600.0, 600.0)] }
  rovers = drive_east(400, ground)
  expect rovers.all(rover => rover.is_touching_cliff and rover.position.meters().x == 397.5)
  expect rovers.all(rover => rover.drift.x == 0.0)
  expect rovers.count(rover => rover.drift.y.abs() > 20.0) > 50
}

test "no rover squeezes through the point of a sharp corner" {
  arrowhead = [at(300.0, 100.0), at(500.0, 300.0), at(300.0, 500.0), at(700.0, 300.0)]
  ground = Ground { sands: [everywhere], cliffs: [Outline(arrowhead)] }
  for rover in drive_east(700, ground) {
    expect rover.position.meters().x < 500.0 and not ground.cliffs[0].contains(rover.position)
  }
}

test "even a pit that's narrower than a step catches every rover" {
  rovers = drive_east(300, Ground { pits: [box(200.0, 0.0, 200.5, 600.0)] })
  expect rovers.all(rover => rover.is_stuck and 200.0 <= rover.position.meters().x < 207.0)
}

test "rovers stop at the edge of the map" {
  expect drive_east(1000, Ground {}).all(rover => rover.position.meters().x == 952.0)
}
