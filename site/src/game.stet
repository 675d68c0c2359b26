// Playing a try. keeping.stet saves it, and shares it between tabs.
//
// A try is one go at a mission, on one seed. Its type in the rules is Expedition. Since `try` is a
// keyword, an Expedition's variable is called `trip`, here and everywhere else. An OpenTry
// is a trip along with its mission's id and what this tab knows of its saving.
import widgets/dialog
import ./keeping
import ./opening { OpenTry }
import ./progress
import ./rules/missions { MissionId }
import ./rules/sketch { Sketch }
import ./shelf { Receipt, TryName }

pub const abandon_question = "Abandon this mission?"

pub var present = opening.first_try()

pub live mission_id = @present.mission_id
pub live trip = @present.trip

// How often the plan has been replaced, and not edited: by a new try, by the next sol, or by any
// move of another tab's, even one stroke. Other modules then forget what they had for the old one.
pub var plan_resets = 0

pub live try_name = TryName { mission_id: @mission_id, seed: @trip.seed }
pub live is_under_way = @trip.is_under_way()
pub live is_drawing = @trip.stage == :drawing
pub live has_line = @is_drawing and @trip.plan.step_count() > 0

// Adjusting can leave a line that has bends, but is too short for a step.
pub live has_bends = @is_drawing and not @trip.sketch.legs.is_empty()

pub live drive = @trip.downlink()

// The drive, once its track has been watched to the end.
pub live report = if @trip.stage == :received { @drive } else { none }

// This covers a try that's opened at its ending too, in case its stars couldn't be saved then.
task record_stars {
  restart on @mission_id, @trip.star_count()

  if @trip.star_count() > progress.stars(@mission_id) {
    progress.record(@mission_id, @trip.star_count())
  }
}

// This is the only way to start over, so no button can throw a try away without asking.
pub action begin(id: MissionId) {
  skip if running

  if @is_under_way {
    detail = "All that you've drawn and driven on it will be forgotten."
    if not await dialog.confirm(abandon_question, detail: detail, accept: "Abandon") { return }
    shelf.forget(@try_name)
  }

  @present = opening.new_try(id)
  start_planning()
}

// This doesn't save the line, since a stroke changes it many times. edits.stet does that.
pub fn set_sketch(sketch: Sketch) { @present.trip.draw(sketch) }

pub fn send() {
  @present.trip.send()
  keeping.keep()
}

pub fn receive() {
  @present.trip.receive()
  keeping.keep_unless_forgotten()
}

pub fn begin_next_sol() {
  @present.trip.begin_next_sol()
  keeping.keep()
  start_planning()
}

fn start_planning() {
  @plan_resets += 1
  Window.focus("map")
}

// These two are for keeping.stet, since only this file can change its vars.
pub fn set_receipt(take receipt: Receipt) { @present.receipt = receipt }

pub fn carry_on_from(take theirs: OpenTry) {
  @present = theirs
  @plan_resets += 1
}
