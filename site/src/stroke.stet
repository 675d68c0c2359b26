// The stroke that's being made, which is what one pointer does from its press to its release.
// drawing.stet and adjusting.stet begin strokes, and edits.stet ends them.
import ./game
import ./rules/sketch { Sketch }
import ./rules/vector { Vector }

pub data Stroke { pointer: Int, before: Sketch, grip: Grip }

// What the press took hold of. A drag that draws leaves alone the legs that were there once it had
// been pressed.
pub type Grip = line_end(fixed_legs: Int) | bend(HeldBend)

// A bend that's new isn't there until the press has become a drag.
pub data HeldBend { index: Int, is_new: Bool, pressed_at: Vector, is_drag: Bool = false }

pub var present: Stroke? = none

// A sent plan takes no stroke, and a second pointer has to wait for the first.
pub live can_begin = game.is_drawing and @present is none

task drop_with_its_plan {
  restart on game.plan_resets

  drop()
}

pub fn begin(take stroke: Stroke) { @present = stroke }

pub fn change_grip(grip: Grip) {
  if edit @present is some(stroke) { stroke.grip = grip }
}

// The line stays as the stroke left it, with no step of Undo and no saving.
pub fn drop() { @present = none }
