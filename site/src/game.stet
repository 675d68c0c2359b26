// The expedition that's being played.
import page
import router
import storage
import widgets/dialog
import ./address
import ./progress
import ./rules/expedition { Expedition }
import ./rules/logbook { replayed }
import ./rules/missions { MissionId }
import ./rules/sketch { Sketch }
import ./shelf { KeptTry, TryName }

const abandon_question = "Abandon this mission?"

data Attempt {
  mission_id: MissionId,
  trip: Expedition,
  // It's given an id when it's first kept.
  id: Text? = none,
  // What the browser had under its name when this tab last looked.
  kept: KeptTry? = none,
}

var attempt = opening_attempt()

pub live mission_id = @attempt.mission_id
pub live trip = @attempt.trip

// This changes with each new plan, which tells other modules to forget the last one.
pub var plan_number = 0

pub live is_drawing = @trip.stage == :drawing
pub live has_line = @is_drawing and @trip.plan.step_count() > 0

// Adjusting can leave a line that has bends, but is too short for a step.
pub live has_bends = @is_drawing and not @trip.sketch.legs.is_empty()

live is_under_way = @trip.is_under_way()
live is_safely_kept = @attempt.kept?.logbook == @trip.logbook()
pub live try_name = TryName { mission_id: @mission_id, seed: @trip.seed }
pub live drive = @trip.downlink()

// The drive, once its track has been watched to the end.
pub live report = if @trip.stage == :received { @drive } else { none }

fn opening_attempt() -> Attempt {
  if address.is_bare() {
    for name in shelf.tries_under_way() { return resumed(name) else continue }
  }

  id = address.mission_id() else progress.first_unfinished()
  name = TryName { mission_id: id, seed: address.seed() else fresh_seed(id) }
  resumed(name) else blank(name)
}

fn blank(name: TryName) -> Attempt {
  Attempt { mission_id: name.mission_id, trip: Expedition(name.mission_id.mission(), name.seed) }
}

fn resumed(name: TryName) -> Attempt? {
  kept = try shelf.find(name)
  played = try replayed(name.mission_id.mission(), name.seed, kept.logbook)
  Attempt { mission_id: name.mission_id, trip: played, id: kept.id, kept }
}

// This covers a try that's opened at its ending too, in case its stars couldn't be saved then.
task record_stars {
  restart on @mission_id, @trip.star_count()

  if @trip.star_count() > progress.stars(@mission_id) {
    progress.record(@mission_id, @trip.star_count())
  }
}

task ask_before_leaving {
  run while @is_under_way and not @is_safely_kept

  await router.ask_before_leaving(abandon_question)
}

// This is the only way to start over, so no button can throw a try away without asking.
pub action begin(id: MissionId) {
  skip if running

  if @is_under_way {
    detail = "All that you've drawn and driven on it will be forgotten."
    if not await dialog.confirm(abandon_question, detail: detail, accept: "Abandon") { return }
    shelf.forget(@try_name)
  }

  @attempt = blank(TryName { mission_id: id, seed: fresh_seed(id) })
  start_planning()
}

// A seed that has a kept try is passed over, or a blank try would take its place.
fn fresh_seed(mission_id: MissionId) -> u32 {
  loop {
    seed = u32(Random.below(1_000_000))
    if shelf.find(TryName { mission_id, seed }) is none { return seed }
  }
}

// The line isn't kept until `keep` is called, since a stroke changes it many times.
pub fn set_sketch(sketch: Sketch) { @attempt.trip.draw(sketch) }

pub fn send() {
  @attempt.trip.send()
  keep()
}

pub fn receive() {
  @attempt.trip.receive()

  // This isn't the player's move, so it mustn't bring back a try that another tab has abandoned.
  if shelf.find(@try_name) is not none { keep() }
}

pub fn begin_next_sol() {
  @attempt.trip.begin_next_sol()
  keep()
  start_planning()
}

// Saves the try, unless another tab has got there first, and then this one shows that tab's. It
// looks again each time, since a tab that was frozen may not have heard.
pub fn keep() {
  if @is_safely_kept or (@attempt.id is none and not @is_under_way) { return }
  if shelf.find(@try_name) is some(kept) and not may_replace(kept) {
    if take_up_kept_try() { return }
  }

  id = @attempt.id else page.uuid()
  kept = shelf.keep(@try_name, id, @trip) else return
  @attempt.id = id
  @attempt.kept = kept
}

fn may_replace(kept: KeptTry) -> Bool {
  (@attempt.id is none or @attempt.id == kept.id) and @trip.logbook().follows(kept.logbook)
}

live other_tabs = storage.watch(shelf.key_prefix, on.outside_change: hear_other_tabs())

// A tab that's frozen in the background hears nothing.
task catch_up_when_shown {
  loop {
    await Window.wait_for(["visibilitychange", "pageshow"])
    if Window.is_visible() { hear_other_tabs() }
  }
}

pub fn hear_other_tabs() {
  found = shelf.find(@try_name)
  if found == @attempt.kept { return }
  @attempt.kept = found
  kept = found else return
  if kept.logbook.follows(@trip.logbook()) { _ = take_up_kept_try() } else { keep() }
}

// Returns false if it can't be read.
fn take_up_kept_try() -> Bool {
  @attempt = resumed(@try_name) else return false
  @plan_number += 1
  true
}

fn start_planning() {
  @plan_number += 1
  Window.focus("map")
}
