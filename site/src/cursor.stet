// Where the line would go next. It follows the pointer, and the arrow keys aim it.
import ./game
import ./rules/terrain { on_the_map }
import ./rules/vector { Vector }

pub var place: Vector? = none

task start_hidden {
  restart on game.plan_resets

  hide()
}

pub fn move_to(place: Vector) { @place = on_the_map(place) }

// A hidden cursor starts from the end of the plan.
pub fn nudge(step: Vector) {
  move_to((@place else game.trip.plan.last_frame().waypoint) + step)
}

pub fn hide() { @place = none }
