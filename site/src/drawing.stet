// Drawing the line: a click or Enter extends it, and a drag goes on extending it.
import ./cursor
import ./edits
import ./game
import ./rules/limit { OverTheLimit }
import ./rules/sketch { Sketch }
import ./rules/vector { Vector }
import ./stroke { Stroke }

// The keyboard draws as a pointer does, under an id that no real pointer has.
const keyboard_pointer = -1

live has_battery = game.trip.plan.meters_left() > 0

pub fn press(pointer: Int, place: Vector) {
  if not stroke.can_begin { return }
  before = game.trip.sketch
  extend(() => before.clicked(place))
  stroke.begin(Stroke { pointer, before, grip: :line_end(game.trip.sketch.legs.size) })
  cursor.move_to(place)
}

pub fn move(pointer: Int, place: Vector) {
  if stroke.present is some(drag) {
    if drag.pointer != pointer { return }
    :line_end(fixed_legs) = drag.grip else return
    extend(() => game.trip.sketch.dragged(fixed_legs, place))
  }

  cursor.move_to(place)
}

pub fn draw_to_cursor() {
  place = cursor.place else return
  press(keyboard_pointer, place)
  edits.release(keyboard_pointer)
}

fn extend(longer_line: fn() -> Sketch fails OverTheLimit) {
  if @has_battery and edits.if_it_fits(longer_line) is some(line) { game.set_sketch(line) }
}
