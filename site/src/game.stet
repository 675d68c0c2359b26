// The expedition that's being played.
import ./rules/expedition { Expedition }
import ./rules/missions { MissionId }
import ./rules/route { Route }

pub var mission_id = MissionId.first_tracks
pub var trip = Expedition(MissionId.first_tracks.mission(), 1)

// This changes with each blank plan, which tells other modules to forget the last one.
pub var plan_number = 0

pub live is_drawing = @trip.stage == :drawing

pub fn draw(route: Route) { @trip.draw(route) }
