// Adjusting the line: choosing a bend, and moving, adding or removing one.
import ./cursor
import ./edits
import ./game
import ./rehearsal
import ./rules/limit { OverTheLimit }
import ./rules/sketch { Sketch }
import ./rules/terrain { on_the_map }
import ./rules/vector { Vector }
import ./stroke { HeldBend, Stroke }

const reach_pixels = 20.0
const least_drag_pixels = 4.0

var is_switched_on = false
var picked = 0

pub live is_on = @is_switched_on and game.has_bends

// Undo, or another tab, may have taken away the bend that was picked.
pub live chosen: Int? = if @is_on { min(@picked, game.trip.sketch.legs.size - 1) } else { none }

task switch_off {
  run while @is_switched_on and not game.has_bends

  @is_switched_on = false
}

pub fn toggle() {
  if not game.has_bends { return }
  edits.end_stroke()
  cursor.hide()
  @is_switched_on = not @is_switched_on
  @picked = game.trip.sketch.legs.size - 1
  Window.focus("map")
}

pub fn press(pointer: Int, place: Vector, pixels_per_meter: F64) {
  if not stroke.can_begin { return }
  held = bend_to_hold(place, reach_pixels / pixels_per_meter) else return
  if not held.is_new { @picked = held.index }
  stroke.begin(Stroke { pointer, before: game.trip.sketch, grip: :bend(held) })
}

fn bend_to_hold(place: Vector, reach: F64) -> HeldBend? {
  if game.trip.sketch.bend_near(place, reach) is some(bend) {
    return HeldBend { index: bend, is_new: false, pressed_at: place }
  }

  HeldBend { index: try game.trip.sketch.leg_near(place, reach), is_new: true, pressed_at: place }
}

pub fn move(pointer: Int, place: Vector, pixels_per_meter: F64) {
  drag = stroke.present else return
  :bend(held) = drag.grip else return
  if drag.pointer != pointer { return }
  travel = held.pressed_at.distance_to(place) * pixels_per_meter
  if not held.is_drag and travel < least_drag_pixels { return }
  stroke.change_grip(:bend(HeldBend { ..held, is_drag: true }))
  line = edits.if_it_fits(() => {
    if held.is_new {
      drag.before.with_bend_added(held.index, place)
    } else {
      drag.before.with_bend_moved(held.index, place)
    }
  }) else return

  @picked = held.index
  game.set_sketch(line)

  // The end is where an adjustment's effect shows.
  rehearsal.skip_to_end()
}

// Chooses a later bend, or an earlier one if the count is negative, and stops at the ends.
pub fn choose_along(count: Int) {
  bend = @chosen else return
  @picked = (bend + count).clamp(0, game.trip.sketch.legs.size - 1)
  edits.end_stroke()
}

pub fn nudge(step: Vector) {
  bend = @chosen else return
  from = game.trip.sketch.legs[bend].bend

  // A bend that's against the map's edge hasn't moved, so its legs keep their curves.
  if on_the_map(from + step) == from { return }
  adjust(() => game.trip.sketch.with_bend_moved(bend, from + step), then_pick: @picked)
}

pub fn add_halfway() {
  leg = @chosen else return
  halfway = game.trip.sketch.halfway_along(leg)
  adjust(() => game.trip.sketch.with_bend_added(leg, halfway), then_pick: leg)
}

pub fn remove() {
  bend = @chosen else return
  adjust(() => game.trip.sketch.with_bend_removed(bend), then_pick: max(bend - 1, 0))
}

// An adjustment that's refused changes neither the line nor the chosen bend.
fn adjust(new_line: fn() -> Sketch fails OverTheLimit, then_pick: Int) {
  edits.replace_line(edits.if_it_fits(new_line) else return)
  @picked = then_pick
}
