import ./helpers { at, box, click }
import ./mission { Site }
import ./terrain { Ground, Terrain }
import ./vector { Vector }

// Two sites lie east of the start, and a pit lies to the south.
fn new_expedition(seed: u32 = 1, pit_top: F64 = 350.0) -> Expedition {
  sites =
    [150.0, 220.0].map(x => Site { name: "", position: at(x, 300.0), radius: 20, finding: "" })
  terrain = Terrain { ground: Ground { pits: [box(0.0, pit_top, 960.0, 600.0)] } }
  start = at(100.0, 300.0)
  Expedition(Mission { briefing: "", terrain, start, sites, steps_per_sol: 30 }, seed)
}

fn Expedition.drive_to(edit self, x: Int, y: Int) {
  click(edit self, [(x, y)])
  @send()
  @receive()
  @begin_next_sol()
}

test "the seed picks the real rover, whatever is drawn" {
  var picks = Set<Int>()
  for seed in 0..10 {
    var east = new_expedition(seed: u32(seed)), north = new_expedition(seed: u32(seed))
    east.drive_to(110, 300)
    east.drive_to(120, 300)
    north.drive_to(100, 280)
    expect east.drives[0].rover == north.drives[0].rover
    for drive in east.drives { picks.add(drive.rover) }
  }

  expect picks.size >= 18
}

test "every rover is about as likely to be the real one, so the risk gives fair odds" {
  sol = each(1, 2)
  var picks = List.filled(300, 0)
  for seed in 0..30_000 { picks[chosen_rover(u32(seed), sol)] += 1 }

  // Each count should be near 100, and this allows five standard deviations.
  expect picks.all(count => 50 <= count <= 150)
}

test "the rovers' luck changes with the seed and with the sol" {
  mission = new_expedition().mission
  clouds = [(1, 1), (1, 2), (2, 1)].map(((seed, sol)) => {
    blank_plan(mission, mission.start, u32(seed), sol).frames[0].cloud
  })

  expect clouds[0] != clouds[1] and clouds[0] != clouds[2] and clouds[1] != clouds[2]
}

test "an empty plan isn't sent" {
  var trip = new_expedition()
  trip.send()
  expect trip.stage == :drawing and trip.downlink() is none
}

test "sending or receiving twice changes nothing, and a sent plan can't be skipped" {
  var trip = new_expedition()
  click(edit trip, [(150, 300)])
  for _ in 0..2 { trip.send() }
  trip.begin_next_sol()
  expect trip.sol == 1 and trip.stage == :sent
  for _ in 0..2 {
    trip.receive()
    trip.send()
  }

  expect trip.stage == :received and trip.drives.size == 1
}

test "the next sol starts with every rover where the real one stopped" {
  var trip = new_expedition()
  trip.drive_to(150, 300)
  stop = trip.drives[0].track.last() else panic("the track is empty")
  expect trip.sol == 2 and stop.position != at(150.0, 300.0)
  expect trip.plan.frames[0].cloud.all(
    rover => rover.position == stop.position and rover.drift == Vector {}
  )
}

test "a later sol has the mission's pits and its battery" {
  var trip = new_expedition()
  trip.drive_to(150, 300)
  click(edit trip, [(150, 590)])
  expect trip.sol == 2 and trip.plan.risk() == 300 and trip.plan.step_count() == 30
}

test "a sample a sol, with no risk, earns every star" {
  var trip = new_expedition()
  trip.drive_to(220, 300)
  expect trip.ending() is none and trip.star_count() == 0

  // It only drove through the first site, which doesn't sample it.
  expect trip.sampled_sites() == [1]
  trip.drive_to(150, 300)
  expect trip.ending() == :complete and trip.star_count() == 3 and trip.sol == 2
}

test "a site is sampled once, and using the spare sol costs a star" {
  var trip = new_expedition()
  for x in [145, 160, 220] { trip.drive_to(x, 300) }
  expect trip.drives.map(drive => drive.fate) == [:sampled(0), :parked, :sampled(1)]
  expect Star.all.filter(star => trip.has_earned(star)) == [:every_sample, :careful]
}

test "a risky plan costs a star, even if the rover gets away with it" {
  var trip = new_expedition(pit_top: 306.0)
  trip.drive_to(220, 300)
  trip.drive_to(150, 290)
  expect trip.drives[0].risk > careful_risk
  expect Star.all.filter(star => trip.has_earned(star)) == [:every_sample, :on_schedule]
}

test "the mission ends when the rover is stuck, or the sols run out" {
  var sunk = new_expedition(), late = new_expedition()
  for y in [400, 300] { sunk.drive_to(100, y) }
  for y in [280, 260, 240, 220] { late.drive_to(100, y) }
  expect sunk.ending() == :stuck and sunk.drives.size == 1
  expect late.ending() == :out_of_sols and late.drives.size == 3
}

// These are around the pit's rim, and some are further than the battery lasts.
type East = Int where 60 <= it <= 200
type South = Int where 290 <= it <= 370
type Clicks = List<(East, South)> where it.size <= 6

test "a rover counts on the leg whose step traps it, and on no other" (clicks: Clicks) {
  var trip = new_expedition(pit_top: 330.0), expected = List<Int>()
  for (x, y) in clicks {
    (legs, risk) = (trip.sketch.legs.size, trip.plan.risk())
    click(edit trip, [(Int(x), Int(y))])
    if trip.sketch.legs.size > legs { expected.push(trip.plan.risk() - risk) }
  }

  expect trip.leg_risks() == expected
}
