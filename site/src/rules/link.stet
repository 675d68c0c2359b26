// A first sol's line, written as a code that goes in a link. No place is rounded, since the least
// change could trap a different rover.
import bytes { Bytes }
import codec
import crc
import ./expedition { Expedition }
import ./missions { MissionId }
import ./plan { the_line_decides }
import ./sketch { Leg, Sketch }
import ./terrain { map_height, map_width }
import ./vector { Vector }

// The address has the mission and the seed too, but it may have been edited.
data SharedLine { mission_id: MissionId, seed: u32, legs: List<Leg> }
SharedLine is Bytes

// Without a checksum, a mistyped code would often be read as a slightly different line.
data Envelope { contents: List<u8>, checksum: u32 }
Envelope is Bytes

pub type Refusal = unreadable | other_try | already_sent | over_the_limit

// This is none if there's no line to share.
pub fn code_of(mission_id: MissionId, trip: Expedition) -> Text? {
  claim (result is not none) == (trip.sol == 1 and trip.plan.step_count() > 0)

  if trip.sol > 1 or trip.plan.step_count() == 0 { return none }
  written(SharedLine { mission_id, seed: trip.seed, legs: trip.sketch.legs })
}

// The line that a code brings to a try. A code comes from outside, and may be anything.
pub fn line_in(code: Str, mission_id: MissionId, trip: Expedition) -> Sketch {
  claim never panics

  // A link never reaches a plan that has been sent, or a sol that its line wasn't drawn for.
  claim if succeeds { trip.sol == 1 and trip.stage == :drawing }

  // Its line can be drawn on this try, and never just wipes out the one that's there.
  claim if succeeds {
    result.start == trip.sketch.start and result.route.waypoints.size > 1
  }

  shared = read_back(code) else fail Refusal.unreadable
  if shared.mission_id != mission_id or shared.seed != trip.seed { fail Refusal.other_try }
  if trip.sol > 1 or trip.stage != :drawing { fail Refusal.already_sent }
  line = Sketch.along(trip.sketch.start, shared.legs) catch _ { fail Refusal.over_the_limit }
  if line.route.waypoints.size == 1 or not is_within_map(line) { fail Refusal.unreadable }
  line
}

// Any unsent first sol on the same mission and seed takes the very line that was copied.
pub proof fn the_line_arrives(
  code: Text,
  mission_id: MissionId,
  mine: Expedition,
  theirs: Expedition,
) {
  require code_of(mission_id, mine) == some(code), is_within_map(mine.sketch)
  require identical(mine.mission, theirs.mission), mine.seed == theirs.seed
  require theirs.sol == 1, theirs.stage == :drawing
  claim identical(line_in(code, mission_id, theirs), mine.sketch)
}

// With that line drawn, every rover is where it was at every step, so all the figures are too.
pub proof fn the_figures_arrive(mine: Expedition, theirs: Expedition) {
  require identical(mine.mission, theirs.mission), mine.seed == theirs.seed
  require mine.sol == 1, theirs.sol == 1
  require identical(mine.sketch, theirs.sketch), is_within_map(mine.sketch)
  claim identical(mine.plan, theirs.plan)
  claim mine.forecast() == theirs.forecast() and mine.leg_risks() == theirs.leg_risks()

  the_line_decides(mine.plan, theirs.plan, mine.plan.frames.size - 1)
}

fn written(shared: SharedLine) -> Text {
  contents = bytes.encode(shared)
  codec.base64_url(bytes.encode(Envelope { checksum: crc.crc32(0, contents), contents }))
}

fn read_back(code: Str) -> SharedLine? {
  envelope = try bytes.try_decode<Envelope>(try codec.from_base64(code))
  if envelope.checksum != crc.crc32(0, envelope.contents) { return none }
  bytes.try_decode<SharedLine>(envelope.contents)
}

fn is_within_map(line: Sketch) -> Bool {
  line.route.waypoints.all(is_map_place)
    and line.legs.all(leg => is_map_place(leg.bend) and leg.curve.all(is_map_place))
}

// This is false for a place that isn't a number, too.
fn is_map_place(place: Vector) -> Bool { 0.0 < place.x < map_width and 0.0 < place.y < map_height }
