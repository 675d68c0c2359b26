import random { Rng }
import ./expedition { Expedition, careful_risk }
import ./helpers { click }

const tried_seeds: List<Int> = [1, 2, 3] + List.filled_by(20, index => 100 + index)

// The places that a player clicks, in meters.
pub type Line = List<(Int, Int)>

// A good line for each sol of each mission.
pub table solution(id: MissionId) -> List<Line> {
  :first_tracks => [[(560, 200), (700, 190), (843, 332)]]
  :needle       => [[(290, 110), (400, 200), (480, 410), (560, 310), (760, 306), (862, 208)]]
  :wall         => [[(520, 170), (790, 10), (640, 150), (635, 320), (833, 366)]]
  :blind_side   => [
    [(500, 235), (636, 279), (701, 355), (766, 425), (736, 382), (815, 482)],
    [(694, 324), (780, 90), (860, 92)],
  ]
  :sand_sea     => [
    [
      (147, 414), (205, 319), (159, 296), (203, 241), (197, 274), (330, 145), (419, 109),
      (580, 115),
    ],
    [(696, 156), (830, 241), (842, 407), (712, 468), (860, 518)],
  ]
  :labyrinth    => [
    [(263, 396), (245, 299), (206, 351), (253, 270), (265, 178), (315, 11), (174, 128), (332, 43)],
    [
      (397, 87), (530, 220), (566, 209), (595, 191), (683, 218), (739, 205), (950, 30), (907, 74),
      (858, 132),
    ],
    [(810, 240), (795, 450), (882, 532)],
  ]
}

fn count_in_ring(trip: Expedition) -> Int { trip.forecast().count(fate => fate is :sampled(_)) }

// Plays the lines, and returns how many rovers each one got into a ring, and how many it got stuck.
fn play(id: MissionId, seed: u32, lines: [Line]) -> List<(Int, Int)> {
  var trip = Expedition(id.mission(), seed)
  var counts = List<(Int, Int)>()
  for line in lines {
    click(edit trip, line)
    counts.push((count_in_ring(trip), trip.plan.risk()))
    trip.send()
    trip.receive()
    trip.begin_next_sol()
  }

  counts
}

test "every mission has a careful plan that nine rovers in ten finish" {
  set_time_limit(120s)
  id = each(MissionId.all)
  counts = play(id, u32(each(tried_seeds)), solution(id))
  expect counts.size == id.mission().sites.size
  for (in_ring, stuck) in counts { expect in_ring >= 270 and stuck <= careful_risk }
}

fn after_sending(morning: Expedition, line: [(Int, Int)]) -> Expedition {
  var trip = copy morning
  click(edit trip, line)
  trip.send()
  trip.receive()
  trip
}

// How far the sol's report is from a careful sample. The known lines take the sites in order.
fn shortfall(evening: Expedition) -> F64 {
  drive = evening.drives[evening.sol - 1]
  stop = drive.track[drive.track.size - 1].position
  miss = stop.meters().distance_to(evening.mission.sites[evening.sol - 1].position.meters())
  20.0 * F64(max(drive.risk - careful_risk, 0)) + if drive.fate is :sampled(_) { 0.0 } else { miss }
}

fn with_a_click_changed(take line: Line, edit rng: Rng) -> Line {
  index = rng.below(line.size)
  meters = rng.between(5, 120)
  x = line[index].0 + rng.between(-meters, meters)
  y = line[index].1 + rng.between(-meters, meters)
  match rng.below(6) {
    0 => line.insert(index, (x, y))
    1 if line.size > 1 => _ = line.remove(index)
    else => line[index] = (x, y)
  }

  line
}

// A search that's getting nowhere starts afresh. Most seeds need only a short one.
const tries_per_search = List.filled(20, 100) + List.filled(5, 2000)

// Plays a sol as a patient player could, using only what the page shows. They begin with the known
// line. If that falls short they reload the same seed, change a click, and keep that if it helps.
fn after_careful_sol(morning: Expedition, known_line: Line) -> Expedition? {
  var rng = random.new(1)
  for tries in tries_per_search {
    var line = known_line, best_line = known_line, least = F64.infinity()
    for _ in 0..tries {
      evening = after_sending(morning, line)
      gap = shortfall(evening)
      if gap == 0.0 { return evening }
      if gap <= least { (best_line, least) = (line, gap) }
      line = with_a_click_changed(best_line, edit rng)
    }
  }

  none
}

fn stars_with_patience(id: MissionId, seed: u32) -> Int {
  var trip = Expedition(id.mission(), seed)
  for line in solution(id) {
    trip = after_careful_sol(trip, line) else break
    trip.begin_next_sol()
  }

  trip.star_count()
}

test "a patient player earns all three stars, whatever the seed" (id: MissionId, seed: u32) {
  set_time_limit(240s)
  expect stars_with_patience(id, seed) == 3
}

test "all three stars can be earned on each of the tried seeds" {
  set_time_limit(120s)
  expect stars_with_patience(each(MissionId.all), u32(each(tried_seeds))) == 3
}

test "all three stars can be earned where the known line is too risky, or the real rover strays" {
  set_time_limit(120s)
  expect stars_with_patience(:sand_sea, 864) == 3
  expect stars_with_patience(:wall, 4671) == 3
}

// The patient player takes too long over these for a test, so they're the lines that it found.
test "all three stars can be earned on the Sand Sea's hardest seeds" {
  (first, second) = (solution(:sand_sea)[0], solution(:sand_sea)[1])
  hardest: List<(u32, List<Line>)> = [
    (
      907,
      [first, [(710, 105), (684, 110), (763, 190), (830, 241), (782, 460), (882, 504), (866, 543)]],
    ),
    (2833, [first, [(677, 176), (624, 91), (812, 242), (888, 600)]]),
    (
      7620,
      [
        [
          (176, 354), (202, 305), (159, 296), (233, 248), (254, 271), (324, 153), (434, 135),
          (565, 151), (555, 79),
        ],
        second,
      ],
    ),
  ]

  for (seed, lines) in hardest {
    var trip = Expedition(MissionId.sand_sea.mission(), seed)
    for line in lines {
      trip = after_sending(trip, line)
      trip.begin_next_sol()
    }

    expect trip.star_count() == 3
  }
}

test "no mission falls to a straight line" {
  set_time_limit(120s)
  id = each(MissionId.all)
  for site in id.mission().sites {
    (in_ring, _) = play(id, 1, [[(site.position.x / 100, site.position.y / 100)]])[0]
    expect in_ring < 150
  }
}

test "no start, site or landmark is in a pit or a cliff" {
  mission = each(MissionId.all).mission()
  for hazard in mission.terrain.ground.pits + mission.terrain.ground.cliffs {
    expect not hazard.contains(mission.start)
    expect not mission.sites.any(site => hazard.contains(site.position))
    expect not mission.terrain.landmarks.any(landmark => hazard.contains(landmark.position))
  }
}
