// The player's line, and the cloud of possible rovers that follows it.
import browser
import math { tau }
import ../rules/plan { Cloud, Frame, rover_count }
import ../rules/rover { Rover }
import ../rules/vector { Vector }
import ./colors
import ./sheet { Sheet }

// A stroke doesn't build up where it overlaps itself. So the trails are painted in batches, which
// makes a crowded path brighter than a lonely one.
const trail_batches = 5

// Adds one step of every rover's trail.
pub fn paint_trails(sheet: Sheet, from: Frame, to: Frame) {
  sheet.pen.line_cap = :butt
  for batch in 0..trail_batches {
    for look in [Look.unsure, Look.at_cliff, Look.corrected] {
      sheet.pen.begin_path()
      for index in batch..rover_count by trail_batches {
        if trail_look(from.cloud[index], to.cloud[index]) != look { continue }
        (start, end) = (from.cloud[index].position.meters(), to.cloud[index].position.meters())
        sheet.pen.move_to(start.x, start.y)
        sheet.pen.line_to(end.x, end.y)
      }

      sheet.stroke("{look.color}2c", 0.7)
    }
  }
}

table Look  | color: Str {
  unsure    | colors.possible
  at_cliff  | colors.at_cliff
  corrected | colors.corrected
  stuck     | colors.stuck
}

fn look_of(rover: Rover) -> Look {
  claim (result.color == colors.corrected) == is_being_corrected(rover)
  claim (result.color == colors.stuck) == rover.is_stuck
  claim (result.color == colors.at_cliff)
    == (rover.is_touching_cliff and not rover.is_stuck and rover.sighting is none)

  if rover.is_stuck { return :stuck }
  if rover.sighting is not none { return :corrected }
  if rover.is_touching_cliff { :at_cliff } else { :unsure }
}

// The look of the step from one to the other. The step into a pit is drawn as any other is.
fn trail_look(from: Rover, to: Rover) -> Look {
  claim (result.color == colors.corrected) == is_being_corrected(to)

  if to.is_stuck and not from.is_stuck { :unsure } else { look_of(to) }
}

// rover.stet proves that a sighting means a clear view of a landmark, and a correction by it.
spec fn is_being_corrected(rover: Rover) -> Bool {
  rover.sighting is not none and not rover.is_stuck
}

pub fn paint_line(sheet: Sheet, route: [Vector]) {
  sheet.trace(route)
  sheet.stroke("{colors.ink}a0", 4.5 * sheet.viewport.sprite_scale())
  sheet.stroke(colors.line, 2.0 * sheet.viewport.sprite_scale())
}

pub fn paint_out_of_reach(sheet: Sheet, route: [Vector]) {
  scale = sheet.viewport.sprite_scale()
  sheet.trace(route)
  sheet.stroke("{colors.line}80", 2.0 * scale, dashes: [7.0 * scale, 7.0 * scale])
}

pub fn paint_cursor(sheet: Sheet, line_end: Vector, cursor: Vector, meters_left: F64) {
  sheet.trace([line_end, line_end + (cursor - line_end).limited_to(meters_left)])
  sheet.stroke("{colors.line}a0", 1.5, dashes: [2.0, 7.0])
  sheet.trace_circle(cursor, 6.0)
  sheet.stroke(colors.line, 1.5)
}

// A handle is hollow, so that the rovers show through it, and is the same size on any map.
pub fn paint_handle(sheet: Sheet, bend: Vector, is_chosen: Bool) {
  pixel = 1.0 / sheet.viewport.pixels_per_meter()
  (radius, width, color) = if is_chosen {
    (9.0, 3.0, colors.chosen)
  } else {
    (6.0, 2.0, colors.line)
  }

  sheet.trace_circle(bend, radius * pixel)
  sheet.stroke(colors.ink, (width + 2.0) * pixel)
  sheet.stroke(color, width * pixel)
}

// Joins a landmark to each rover that it's correcting.
pub fn paint_sightings(sheet: Sheet, cloud: Cloud, landmark: Int, place: Vector) {
  for rover in cloud {
    if rover.sighting != landmark { continue }
    sheet.trace([place, rover.position.meters()])
    sheet.stroke("{colors.corrected}20", 0.6)
  }
}

pub fn paint_cloud(sheet: Sheet, cloud: Cloud) {
  radius = 1.7 * sheet.viewport.sprite_scale()
  for look in Look.all {
    sheet.pen.begin_path()
    for rover in cloud {
      if look_of(rover) != look { continue }
      place = rover.position.meters()
      sheet.pen.move_to(place.x + radius, place.y)
      sheet.pen.arc(place.x, place.y, radius, 0, tau)
    }

    sheet.stroke("{colors.ink}b0", 1.6)
    sheet.fill(look.color)
  }
}
