// Adjusting the line: choosing a bend, and moving, adding or removing one. Its strokes and its
// steps of Undo are drawing's.
import ./cursor
import ./drawing
import ./game
import ./rules/terrain { on_the_map }
import ./rules/vector { Vector }

const reach_pixels = 20.0
const least_drag_pixels = 4.0

// What a press took hold of. A bend that's new isn't there until the press has become a drag.
data Grip { bend: Int, is_new: Bool, pressed_at: Vector, is_drag: Bool = false }

var is_switched_on = false
var picked = 0
var grip: Grip? = none

pub live is_on = @is_switched_on and drawing.has_bends

// Undo, or another tab, may have taken away the bend that was picked.
pub live chosen: Int? = if @is_on { min(@picked, game.trip.sketch.legs.size - 1) } else { none }

task switch_off {
  run while @is_switched_on and not drawing.has_bends

  @is_switched_on = false
}

pub fn toggle() {
  if not drawing.has_bends { return }
  drawing.end_stroke()
  cursor.hide()
  @is_switched_on = not @is_switched_on
  @picked = game.trip.sketch.legs.size - 1
  Window.focus("map")
}

pub fn press(pointer: Int, place: Vector, pixels_per_meter: F64) {
  if not drawing.begin_stroke(pointer) { return }
  reach = reach_pixels / pixels_per_meter
  if game.trip.sketch.bend_near(place, reach) is some(bend) {
    @picked = bend
    @grip = Grip { bend, is_new: false, pressed_at: place }
  } else if game.trip.sketch.leg_near(place, reach) is some(leg) {
    @grip = Grip { bend: leg, is_new: true, pressed_at: place }
  } else {
    drawing.finish_stroke()
  }
}

pub fn move(pointer: Int, place: Vector, pixels_per_meter: F64) {
  before = drawing.sketch_before_stroke(pointer) else return
  held = @grip else return
  travel = held.pressed_at.distance_to(place) * pixels_per_meter
  if not held.is_drag and travel < least_drag_pixels { return }
  @grip = Grip { ..held, is_drag: true }
  line = drawing.if_it_fits(() => {
    if held.is_new {
      before.with_bend_added(held.bend, place)
    } else {
      before.with_bend_moved(held.bend, place)
    }
  }) else return

  @picked = held.bend
  drawing.reshape(line)
}

// Chooses a later bend, or an earlier one if the count is negative, and stops at the ends.
pub fn choose_along(count: Int) {
  bend = @chosen else return
  @picked = (bend + count).clamp(0, game.trip.sketch.legs.size - 1)
  drawing.end_stroke()
}

pub fn nudge(step: Vector) {
  bend = @chosen else return
  from = game.trip.sketch.legs[bend].bend

  // A bend that's against the map's edge hasn't moved, so its legs keep their curves.
  if on_the_map(from + step) == from { return }
  line = drawing.if_it_fits(() => game.trip.sketch.with_bend_moved(bend, from + step)) else return
  drawing.change(line)
}

pub fn add_halfway() {
  leg = @chosen else return
  halfway = game.trip.sketch.halfway_along(leg)
  line = drawing.if_it_fits(() => game.trip.sketch.with_bend_added(leg, halfway)) else return
  drawing.change(line)
  @picked = leg
}

pub fn remove() {
  bend = @chosen else return
  line = drawing.if_it_fits(() => game.trip.sketch.with_bend_removed(bend)) else return
  drawing.change(line)
  @picked = max(bend - 1, 0)
}
