// Drawing the line: strokes and Undo.
import extra/undo
import ./cursor
import ./game
import ./news
import ./rehearsal
import ./rules/sketch { Sketch, TooLong }
import ./rules/vector { Vector }

// The keyboard draws as a pointer does, under an id that no real pointer has.
const keyboard_pointer = -1

data Stroke { pointer: Int, before: Sketch }

var history = undo.History<Sketch>.new()
var stroke: Stroke? = none
var legs_when_pressed = 0

pub live has_line = game.is_drawing and game.trip.plan.step_count() > 0

// Adjusting can leave a line that has bends, but is too short for a step.
pub live has_bends = game.is_drawing and not game.trip.sketch.legs.is_empty()
live has_battery = game.trip.plan.meters_left() > 0
pub live can_undo = game.is_drawing and @history.can_undo()
pub live can_redo = game.is_drawing and @history.can_redo()

task start_afresh {
  restart on game.plan_number

  @history.clear()
  @stroke = none
}

// Returns false if the plan has been sent, or another pointer is already down.
pub fn begin_stroke(pointer: Int) -> Bool {
  if not game.is_drawing or @stroke is not none { return false }
  @stroke = Stroke { pointer, before: game.trip.sketch }
  true
}

// This is none unless that pointer is making a stroke.
pub fn sketch_before_stroke(pointer: Int) -> Sketch? {
  if @stroke?.pointer == pointer { @stroke?.before } else { none }
}

pub fn press(pointer: Int, place: Vector) {
  if not begin_stroke(pointer) { return }
  extend(() => game.trip.sketch.clicked(place))
  @legs_when_pressed = game.trip.sketch.legs.size
  cursor.move_to(place)
}

pub fn move(pointer: Int, place: Vector) {
  if @stroke is some(stroke) {
    if stroke.pointer != pointer { return }
    extend(() => game.trip.sketch.dragged(@legs_when_pressed, place))
  }

  cursor.move_to(place)
}

fn extend(longer_line: fn() -> Sketch fails TooLong) {
  if @has_battery and if_it_fits(longer_line) is some(line) { show(line) }
}

// This is none if the new line would be over the limit, and the hint then says so.
pub fn if_it_fits(new_line: fn() -> Sketch fails TooLong) -> Sketch? {
  new_line() catch _ {
    news.announce(:over_the_limit)
    return none
  }
}

pub fn release(pointer: Int) {
  if @stroke?.pointer == pointer { end_stroke() }
}

// Ends any stroke as if its pointer had been lifted.
pub fn end_stroke() {
  if @stroke is none { return }
  finish_stroke()
  game.keep()
}

// The browser has taken the pointer away, so the stroke probably wasn't meant. If it was, Redo
// brings it back.
pub fn cancel(pointer: Int) {
  if @stroke is some(stroke) and stroke.pointer == pointer {
    if stroke.before == game.trip.sketch { finish_stroke() } else { undo_stroke() }
  }
}

pub fn draw_to_cursor() {
  place = cursor.place else return
  press(keyboard_pointer, place)
  release(keyboard_pointer)
}

pub fn finish_stroke() {
  finished = @stroke.take() else return
  if finished.before != game.trip.sketch { @history.record(finished.before) }
}

pub fn undo_stroke() {
  finish_stroke()
  var line = copy game.trip.sketch
  if @history.undo(edit line) { show(line) }
  game.keep()
}

pub fn redo_stroke() {
  finish_stroke()
  var line = copy game.trip.sketch
  if @history.redo(edit line) { show(line) }
  game.keep()
}

pub fn clear() {
  if @has_bends { change(game.trip.sketch.cleared()) } else { end_stroke() }
}

// Makes a change that's one step of Undo.
pub fn change(line: Sketch) {
  finish_stroke()
  @history.record(game.trip.sketch)
  reshape(line)
  game.keep()
}

// The cloud goes straight to the end, since that's where an adjustment's effect shows.
pub fn reshape(line: Sketch) {
  game.set_sketch(line)
  rehearsal.skip_to_end()
}

fn show(line: Sketch) {
  game.set_sketch(line)
  rehearsal.stay_on_the_line()
}
