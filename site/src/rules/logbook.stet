// All that has to be kept of a try. The rest follows from its mission and its seed.
import json { Json }
import ./expedition { Expedition, Stage }
import ./mission { Mission }
import ./sketch { Leg, Sketch, legs_along }
import ./vector { Vector }

// The waypoints of each earlier sol's line and of the present one's, and how far that sol has got.
// The legs are the present line's, with any that are beyond the battery's reach.
pub data Logbook {
  earlier_lines: List<List<Vector>>,
  line: List<Vector>,
  legs: List<Leg> = [],
  stage: Stage,
}

pub Logbook is Json

// A line that was kept before there were bends gets those of a single drag.
pub fn Logbook.with_bends(take self) -> Logbook {
  claim identical(result, Logbook { ..old self, legs: result.legs })

  if @legs.is_empty() { @legs = legs_of(@line) }
  self
}

fn legs_of(line: [Vector]) -> List<Leg> { legs_along(line, line.last() else return []) }

pub spec fn Logbook.has_sent(self, sol: Int, line: [Vector]) -> Bool {
  if 1 <= sol <= @earlier_lines.size { return @earlier_lines[sol - 1] == line }
  sol == @earlier_lines.size + 1 and @stage != :drawing and @line == line
}

// Whether a player could get here from there. A line that hasn't been sent may still be redrawn.
pub fn Logbook.follows(self, earlier: Logbook) -> Bool {
  // No plan that has been sent is changed or taken back.
  claim every sol: Int, line: List<Vector> {
    if result and earlier.has_sent(sol, line) { @has_sent(sol, line) }
  }

  sols = earlier.earlier_lines.size
  if not @earlier_lines.starts_with(earlier.earlier_lines) { return false }
  if earlier.stage == :drawing { return true }
  if @earlier_lines.size > sols { return @earlier_lines[sols] == earlier.line }
  @line == earlier.line and Int(@stage) >= Int(earlier.stage)
}

// Plays a try again from its logbook. This is none if no try could have written that, as
// when its line is over the limit.
pub fn replayed(take mission: Mission, seed: u32, logbook: Logbook) -> Expedition? {
  claim never panics
  claim if result is some(trip) {
    identical(trip.mission, mission) and trip.seed == seed and trip.logbook() == logbook
  }

  var trip = Expedition(mission, seed)
  for line in logbook.earlier_lines {
    play_sol(edit trip, legs_of(line), :received) catch _ { return none }
    trip.begin_next_sol()
  }

  play_sol(edit trip, logbook.legs, logbook.stage) catch _ { return none }
  if trip.logbook() == logbook { trip } else { none }
}

fn play_sol(edit trip: Expedition, legs: [Leg], until: Stage) {
  trip.draw(Sketch.along(trip.sketch.start, legs))
  if until != :drawing { trip.send() }
  if until == :received { trip.receive() }
}
