// The expedition that's being played.
import ./rules/expedition { Expedition }
import ./rules/missions { MissionId }
import ./rules/route { Route }

pub var mission_id = MissionId.first_tracks
pub var trip = Expedition(MissionId.first_tracks.mission(), 1)

// This changes with each blank plan, which tells other modules to forget the last one.
pub var plan_number = 0

pub live is_drawing = @trip.stage == :drawing
pub live drive = @trip.downlink()

// The drive, once its track has been watched to the end.
pub live report = if @trip.stage == :received { @drive } else { none }

pub fn begin(id: MissionId) {
  @mission_id = id
  @trip = Expedition(id.mission(), fresh_seed())
  @plan_number += 1
}

fn fresh_seed() -> u32 { u32(Random.below(1_000_000)) }

pub fn draw(route: Route) { @trip.draw(route) }
pub fn send() { @trip.send() }
pub fn receive() { @trip.receive() }

pub fn begin_next_sol() {
  @trip.begin_next_sol()
  @plan_number += 1
}
