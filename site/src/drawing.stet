// Drawing the line: strokes, undo, and how far along it the cloud has been shown.
import extra/undo
import ./game
import ./rules/sketch { Sketch }
import ./rules/terrain { on_the_map }
import ./rules/vector { Vector }

const preview_steps_per_second = 70.0

// The keyboard draws as a pointer does, under an id that no real pointer has.
const keyboard_pointer = -1

data Stroke { pointer: Int, before: Sketch, legs_when_pressed: Int }

var history = undo.History<Sketch>.new()
var stroke: Stroke? = none

// Where the line would go next.
pub var cursor: Vector? = none

// The step at which the cloud is shown. It runs along the line until it reaches the end.
pub var shown_step = 0.0

pub live has_line = game.is_drawing and game.trip.plan.step_count() > 0
live has_battery = game.trip.plan.meters_left() > 0
pub live can_undo = game.is_drawing and @history.can_undo()
pub live can_redo = game.is_drawing and @history.can_redo()

task start_afresh {
  restart on game.plan_number

  @history.clear()
  @stroke = none
  @cursor = none
  @shown_step = F64(game.trip.plan.step_count())
}

task run_cloud {
  run while @shown_step < F64(game.trip.plan.step_count())

  var last_frame = await Window.next_frame()
  loop {
    now = await Window.next_frame()
    steps = (now - last_frame) / 1000.0 * preview_steps_per_second
    @shown_step = min(@shown_step + steps, F64(game.trip.plan.step_count()))
    last_frame = now
  }
}

pub fn rehearse() { @shown_step = 0.0 }

pub fn press(pointer: Int, place: Vector) {
  if not game.is_drawing or @stroke is not none { return }
  before = game.trip.sketch
  if @has_battery { show(before.clicked(place)) }
  @stroke = Stroke { pointer, before, legs_when_pressed: game.trip.sketch.legs.size }
  @cursor = on_the_map(place)
}

pub fn move(pointer: Int, place: Vector) {
  if @stroke is some(stroke) {
    if stroke.pointer != pointer { return }
    if @has_battery {
      show(game.trip.sketch.dragged(stroke.legs_when_pressed, place))
    }
  }

  @cursor = on_the_map(place)
}

pub fn release(pointer: Int) {
  if @stroke?.pointer != pointer { return }
  finish_stroke()
  game.keep()
}

// The browser has taken the pointer away, so the stroke probably wasn't meant. If it was, Redo
// brings it back.
pub fn cancel(pointer: Int) {
  if @stroke is some(stroke) and stroke.pointer == pointer {
    if stroke.before == game.trip.sketch { finish_stroke() } else { undo_stroke() }
  }
}

pub fn hide_cursor() { @cursor = none }

pub fn nudge_cursor(step: Vector) {
  @cursor = on_the_map((@cursor else game.trip.plan.last_frame().waypoint) + step)
}

pub fn draw_to_cursor() {
  place = @cursor else return
  press(keyboard_pointer, place)
  release(keyboard_pointer)
}

pub fn finish_stroke() {
  finished = @stroke.take() else return
  if finished.before != game.trip.sketch { @history.record(finished.before) }
}

pub fn undo_stroke() {
  finish_stroke()
  var line = copy game.trip.sketch
  if @history.undo(edit line) { show(line) }
  game.keep()
}

pub fn redo_stroke() {
  finish_stroke()
  var line = copy game.trip.sketch
  if @history.redo(edit line) { show(line) }
  game.keep()
}

pub fn clear() {
  finish_stroke()
  if not @has_line { return }
  @history.record(game.trip.sketch)
  show(game.trip.sketch.cleared())
  game.keep()
}

fn show(line: Sketch) {
  game.set_sketch(line)
  @shown_step = min(@shown_step, F64(game.trip.plan.step_count()))
}
