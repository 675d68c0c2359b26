// The steps of Undo. A step is either a stroke, which changes the line as it goes, or a line that
// replaces the old one at once, from a key's adjustment, "Remove", "Clear" or a link.
import extra/undo { History }
import ./game
import ./keeping
import ./news
import ./rehearsal
import ./rules/limit { OverTheLimit }
import ./rules/sketch { Sketch }
import ./stroke

var history = History<Sketch>.new()

pub live can_undo = game.is_drawing and @history.can_undo()
pub live can_redo = game.is_drawing and @history.can_redo()

task start_afresh {
  restart on game.plan_resets

  @history.clear()
}

// Every edit goes through here, so each ends any stroke first, and saves the try just once.
fn make_edit(change: fn()) {
  if stroke.present is some(ended) and ended.before != game.trip.sketch {
    @history.record(ended.before)
  }

  stroke.drop()
  change()
  keeping.keep()
}

pub fn replace_line(line: Sketch) {
  make_edit(() => {
    @history.record(game.trip.sketch)
    game.set_sketch(line)
    rehearsal.skip_to_end()
  })
}

pub fn clear() {
  if game.has_bends { replace_line(game.trip.sketch.cleared()) } else { end_stroke() }
}

pub fn undo() { go(:back) }
pub fn redo() { go(:forward) }

type Direction = back | forward

fn go(direction: Direction) {
  make_edit(() => {
    var line = copy game.trip.sketch
    has_moved = match direction {
      :back => @history.undo(edit line)
      :forward => @history.redo(edit line)
    }

    if not has_moved { return }
    game.set_sketch(line)
    rehearsal.stay_on_the_line()
  })
}

// Ends any stroke as if its pointer had been lifted.
pub fn end_stroke() {
  if stroke.present is not none {
    make_edit(() => {})
  }
}

pub fn release(pointer: Int) {
  if stroke.present?.pointer == pointer { end_stroke() }
}

// The browser has taken the pointer away, so the stroke probably wasn't meant. If it was, Redo
// brings it back.
pub fn cancel(pointer: Int) {
  if stroke.present is some(canceled) and canceled.pointer == pointer {
    if canceled.before == game.trip.sketch { stroke.drop() } else { undo() }
  }
}

// This is none if the new line would be over the limit, and the hint then says so.
pub fn if_it_fits(new_line: fn() -> Sketch fails OverTheLimit) -> Sketch? {
  new_line() catch _ {
    news.announce(:over_the_limit)
    return none
  }
}
