import ./expedition { Expedition, careful_risk }
import ./route { extended }

const tried_seeds: List<Int> = [1, 2, 3] + List.filled_by(20, index => 100 + index)

// A good line for each sol of each mission, as the places that a player would click.
pub table solution(id: MissionId) -> List<List<(Int, Int)>> {
  :first_tracks => [[(560, 200), (700, 190), (843, 332)]]
  :needle       => [[(290, 110), (400, 200), (480, 410), (560, 310), (760, 306), (862, 208)]]
  :wall         => [[(520, 170), (790, 10), (640, 150), (635, 320), (833, 366)]]
  :blind_side   => [
    [(500, 235), (636, 279), (701, 355), (766, 425), (736, 382), (815, 482)],
    [(694, 324), (780, 90), (860, 92)],
  ]
  :sand_sea     => [
    [
      (147, 414), (205, 319), (159, 296), (203, 241), (197, 274), (330, 145), (419, 109),
      (580, 115),
    ],
    [(696, 156), (830, 241), (842, 407), (712, 468), (860, 518)],
  ]
  :labyrinth    => [
    [(263, 396), (245, 299), (206, 351), (253, 270), (265, 178), (315, 11), (174, 128), (332, 43)],
    [
      (397, 87), (530, 220), (566, 209), (595, 191), (683, 218), (739, 205), (950, 30), (907, 74),
      (858, 132),
    ],
    [(810, 240), (795, 450), (882, 532)],
  ]
}

// Plays the lines, and returns how many rovers each one got into a ring, and how many it got stuck.
fn play(id: MissionId, seed: u32, lines: [List<(Int, Int)>]) -> List<(Int, Int)> {
  var trip = Expedition(id.mission(), seed)
  var counts = List<(Int, Int)>()
  for line in lines {
    for (x, y) in line { trip.draw(extended(trip.plan.route(), place(x, y).meters())) }
    counts.push((trip.forecast().count(fate => fate is :sampled(_)), trip.plan.risk()))
    trip.send()
    trip.receive()
    trip.begin_next_sol()
  }

  counts
}

test "every mission has a careful plan that nine rovers in ten finish" {
  set_time_limit(120s)
  id = each(MissionId.all)
  counts = play(id, u32(each(tried_seeds)), solution(id))
  expect counts.size == id.mission().sites.size
  for (in_ring, stuck) in counts { expect in_ring >= 270 and stuck <= careful_risk }
}

test "no mission falls to a straight line" {
  set_time_limit(120s)
  id = each(MissionId.all)
  for site in id.mission().sites {
    (in_ring, _) = play(id, 1, [[(site.position.x / 100, site.position.y / 100)]])[0]
    expect in_ring < 150
  }
}

test "no start, site or landmark is in a pit or a cliff" {
  mission = each(MissionId.all).mission()
  for hazard in mission.terrain.ground.pits + mission.terrain.ground.cliffs {
    expect not hazard.contains(mission.start)
    expect not mission.sites.any(site => hazard.contains(site.position))
    expect not mission.terrain.landmarks.any(landmark => hazard.contains(landmark.position))
  }
}
