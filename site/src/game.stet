// The expedition that's being played.
import router
import widgets/dialog
import ./progress
import ./rules/expedition { Expedition }
import ./rules/missions { MissionId }
import ./rules/route { Route }

const abandon_question = "Abandon this mission?"

pub var mission_id = linked_mission()
pub var trip = Expedition(linked_mission().mission(), linked_seed() else fresh_seed())

// This changes with each blank plan, which tells other modules to forget the last one.
pub var plan_number = 0

pub live is_drawing = @trip.stage == :drawing
live is_under_way = @trip.is_under_way()
pub live drive = @trip.downlink()

// The drive, once its track has been watched to the end.
pub live report = if @trip.stage == :received { @drive } else { none }

fn linked_mission() -> MissionId {
  MissionId.from_name(router.query("mission") else "") else progress.first_unfinished()
}

fn linked_seed() -> u32? { u32.of(try router.query("seed")?.to_int()) }

// The address names the mission and the seed, so a friend who opens it gets the same rovers.
task update_address {
  restart on @mission_id, @trip.seed

  router.replace("?mission={@mission_id.name}&seed={@trip.seed}")
}

// A try isn't saved, so it ends with the page.
task ask_before_leaving {
  run while @is_under_way

  await router.ask_before_leaving(abandon_question)
}

// This is the only way to start over, so no button can throw a try away without asking.
pub action begin(id: MissionId) {
  skip if running

  if @is_under_way {
    detail = "All that you've drawn and driven on it will be forgotten."
    if not await dialog.confirm(abandon_question, detail: detail, accept: "Abandon") { return }
  }

  @mission_id = id
  @trip = Expedition(id.mission(), fresh_seed())
  start_planning()
}

fn fresh_seed() -> u32 { u32(Random.below(1_000_000)) }

pub fn set_route(route: Route) { @trip.draw(route) }
pub fn send() { @trip.send() }

pub fn receive() {
  @trip.receive()
  if @trip.ending() is not none { progress.record(@mission_id, @trip.star_count()) }
}

pub fn begin_next_sol() {
  @trip.begin_next_sol()
  start_planning()
}

fn start_planning() {
  @plan_number += 1
  Window.focus("map")
}
