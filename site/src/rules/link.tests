import ./helpers { click }
import ./mission { Mission }

// These are sevenths of a meter, which no short decimal holds. Some are off the map, as a drag can
// be.
type Sevenths = Int where -350 <= it <= 7000
type Spot = (Sevenths, Sevenths)

type Move =
  | click(Spot)
  | drag(Spot, Spot)
  | move_bend(u8, Spot)
  | add_bend(u8, Spot)
  | remove_bend(u8)

type Moves = List<Move> where it.size <= 6

fn place(spot: Spot) -> Vector { Vector(F64(spot.0), F64(spot.1)) / 7.0 }

fn after(line: Sketch, move: Move) -> Sketch {
  count = line.legs.size
  match move {
    :click(to) => line.clicked(place(to))
    :drag(corner, to) => line.dragged(count, place(corner)).dragged(count, place(to))
    :move_bend(pick, to) if count > 0 => line.with_bend_moved(Int(pick) % count, place(to))
    :add_bend(pick, to) if count > 0 => line.with_bend_added(Int(pick) % count, place(to))
    :remove_bend(pick) if count > 0 => line.with_bend_removed(Int(pick) % count)
    else => line
  }
}

fn blank(seed: u32 = 77) -> Expedition { Expedition(MissionId.first_tracks.mission(), seed) }

// It has a click and a short curve.
fn drawn() -> Expedition {
  var trip = blank()
  trip.draw(after(after(trip.sketch, :click((1400, 2800))), :drag((1480, 2800), (1480, 2700))))
  trip
}

fn code() -> Text {
  code_of(:first_tracks, drawn()) else panic("there's no code")
}

// A well-formed code for First Tracks, seed 77, whatever its legs are.
pub fn made_up(legs: [Leg]) -> Text {
  written(SharedLine { mission_id: :first_tracks, seed: 77, legs })
}

test "any line that can be drawn and adjusted arrives with the same steps and bends" (
  mission_id: MissionId,
  seed: u32,
  moves: Moves,
) {
  set_time_limit(120s)

  // A short battery keeps this quick, and leaves most of the line out of reach.
  friend = Expedition(Mission { ..mission_id.mission(), steps_per_sol: 3 }, seed)
  var mine = copy friend, line = copy friend.sketch
  for move in moves {
    line = after(line, move) catch _ { continue }
  }

  mine.draw(line)
  if code_of(mission_id, mine) is some(sent) {
    expect line_in(sent, mission_id, friend) == line
  } else {
    expect line.route.waypoints.size == 1
  }
}

test "the code is the same until the second sol, which has none" {
  var trip = drawn()
  trip.send()
  expect code_of(:first_tracks, trip) == code()
  trip.receive()
  expect code_of(:first_tracks, trip) == code()
  trip.begin_next_sol()
  click(edit trip, [(300, 300)])
  expect code_of(:first_tracks, trip) is none
}

test "bends that are too close for a step have no code" {
  var trip = blank()
  trip.draw(trip.sketch.clicked(Vector(200.0, 400.0)).with_bend_moved(0, Vector(102.0, 400.0)))
  expect code_of(:first_tracks, trip) is none
}

test "a code that's cut short anywhere, or has a character changed, can't be read" {
  (whole, friend) = (code(), blank())
  for at in 0..whole.size {
    expect line_in(whole[..at], :first_tracks, friend) fails Refusal.unreadable

    // The last character has bits to spare, so the change is to its highest.
    other = if whole[at] is 'A'..='Z' | 'a'..='f' { "w" } else { "A" }
    changed = "{whole[..at]}{other}{whole[at + 1..]}"
    expect line_in(changed, :first_tracks, friend) fails Refusal.unreadable
  }
}

test "a code is refused for another mission or seed, and once the first plan has been sent" {
  expect line_in(code(), :first_tracks, blank(seed: 7)) fails Refusal.other_try
  expect line_in(
    code(),
    :needle,
    Expedition(MissionId.needle.mission(), 77),
  ) fails Refusal.other_try
  var trip = drawn()
  trip.send()
  expect line_in(code(), :first_tracks, trip) fails Refusal.already_sent
  trip.receive()
  expect line_in(code(), :first_tracks, trip) fails Refusal.already_sent
  trip.begin_next_sol()
  expect line_in(code(), :first_tracks, trip) fails Refusal.already_sent
}

test "a forged code is refused if its line has no step, or has a place that isn't on the map" {
  good = Leg { bend: Vector(200.0, 400.0) }
  legs: List<Leg> = each(
    [],
    [Leg { bend: Vector(101.0, 400.0) }],
    [good, Leg { bend: Vector(F64.nan(), 400.0) }],
    [good, Leg { bend: Vector(200.0, 1e300) }],
    [Leg { ..good, curve: [Vector(100.0, 400.0), Vector(-5.0, F64.infinity())] }],
  )

  expect line_in(made_up(legs), :first_tracks, blank()) fails Refusal.unreadable
}

test "a code is refused if its line is over the limit" {
  expect line_in(
    made_up(List.filled(501, Leg { bend: Vector(200.0, 400.0) })),
    :first_tracks,
    blank(),
  ) fails Refusal.over_the_limit
}

// README.md gives these figures.
test "a code takes about 32 characters for each click, and 8,200 for the longest battery's drag" {
  var trip = Expedition(Mission { ..MissionId.wall.mission(), steps_per_sol: 3 }, 999_999)
  start = copy trip.sketch
  var clicks = copy start
  for turn in 0..100 {
    clicks = clicks.clicked(Vector(200.0, 100.0 + 10.0 * F64(turn % 2)))
  }

  drag = start.dragged(0, Vector(882.0, 290.0)).dragged(0, Vector(228.0, 290.0))
  var twitches = copy start
  for turn in 0..290 {
    twitches = twitches.dragged(turn, Vector(if turn % 2 == 0 { 86.0 } else { 79.0 }, 290.0))
  }

  expect twitches.route.waypoints.size == 291 and drag.route.waypoints.size == 291
  sizes = [start.clicked(Vector(200.0, 100.0)), clicks, drag, twitches].map(line => {
    trip.draw(line)
    code_of(:wall, trip)?.size
  })

  expect sizes == [75, 3246, 8195, 25_180]
}

// Links outlive the page that wrote them.
test "a code that the first version wrote is still read" {
  first = "gu2Ch6tYoYOEEEEv6ezAzVGiAjgoLJ-Ci634suIAAAAAAABpQOIAAAAAAAB5QGCCi634suLbtm3btm1qQOK3bdu2"
    + "bRt4QKUCi634suIAAAAAAABpQOIAAAAAAAB5QOIAAAAAAKBpQOIAAAAAAAB5QOIAAAAAAEBqQOIAAAAAAAB5QOIX5B2s"
    + "609qQOKNi2qjZbB4QOIuyDtY119qQOIZF9VGy2B4QBhNG37gaSU"
  expect line_in(first, :first_tracks, blank()) == drawn().sketch
}
