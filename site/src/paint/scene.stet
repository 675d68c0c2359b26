// Keeps the map's canvas up to date. The ground and the trails are slow to paint, so each is kept
// on a canvas of its own, and copied from there.
import browser
import ../adjusting
import ../cursor
import ../game
import ../radio
import ../rehearsal
import ../rules/plan { Plan }
import ../rules/vector { Vector }
import ./counts { paint_counts }
import ./ground { paint_ground, shaded_relief }
import ./patch { Patch }
import ./places
import ./preview
import ./sheet { Sheet, put_pixels }
import ./sprites
import ./track
import ./viewport { Viewport }

// Everything that changes the picture within a mission. While it's the same, nothing is painted.
live appearance = (
  game.plan_resets,
  game.trip.stage,
  game.trip.sketch,
  rehearsal.shown_step,
  cursor.place,
  adjusting.chosen,
  radio.steps_received,
)

data Spares { relief: HTMLCanvasElement, ground: HTMLCanvasElement, trails: HTMLCanvasElement }

// After a graphics reset, the browser gives each canvas back blank and with a new pen, in any
// order.
var is_wiped = false

fn watched(canvas: HTMLCanvasElement) -> HTMLCanvasElement {
  canvas.on_contextrestored(_ => @is_wiped = true)
  canvas
}

fn spare_canvas() -> HTMLCanvasElement { watched(document.create_element("canvas")) }

pub fn keep_painted(element: HTMLCanvasElement) {
  canvas = watched(element)
  spares = Spares { relief: spare_canvas(), ground: spare_canvas(), trails: spare_canvas() }
  relief = shaded_relief()
  loop { await paint_until_map_changes(canvas, spares, relief) }
}

fn paint_until_map_changes(canvas: HTMLCanvasElement, spares: Spares, relief: ImageData) {
  (viewport, mission_id) = (viewport_of(canvas), game.mission_id)
  @is_wiped = false
  sheet = Sheet(canvas, viewport)
  backdrop = Sheet(spares.ground, viewport)
  put_pixels(spares.relief, relief)
  paint_ground(backdrop, game.trip.plan.terrain, spares.relief, u32(Int(mission_id)))

  var trails = Trails { sheet: Sheet(spares.trails, viewport) }
  var has_changed = true
  while viewport_of(canvas) == viewport and game.mission_id == mission_id and not @is_wiped {
    if has_changed {
      trails.catch_up(game.trip.plan, game.plan_resets, shown_step())
      sheet.overlay(backdrop)
      paint_foreground(sheet, trails)
    }

    painted = @appearance
    _ = await Window.next_frame()
    has_changed = @appearance != painted
  }
}

pub fn viewport_of(canvas: HTMLCanvasElement) -> Viewport {
  Viewport { width: F64(canvas.client_width), height: F64(canvas.client_height) }
}

fn shown_step() -> Int {
  rehearsal.shown_step.to_int_clamped(0, game.trip.plan.step_count())
}

// The trails that have been painted so far, and the waypoints that they follow.
type Trails { sheet: Sheet, plan_resets: Int = 0, waypoints: List<Vector> = [] }

fn Trails.catch_up(edit self, plan: Plan, plan_resets: Int, last_step: Int) {
  wanted = plan.frames[..last_step + 1].map(frame => frame.waypoint)
  if plan_resets != @plan_resets or not wanted.starts_with(@waypoints) {
    self = Trails { sheet: Sheet(@sheet.pen.canvas, @sheet.viewport), plan_resets }
  }

  for step in max(@waypoints.size, 1)..=last_step {
    preview.paint_trails(@sheet, plan.frames[step - 1], plan.frames[step])
  }

  @waypoints = wanted
}

fn paint_foreground(sheet: Sheet, trails: Trails) {
  for drive in game.trip.drives { track.paint_old_track(sheet, drive.track) }
  if game.drive is some(drive) and radio.steps_received is some(steps) {
    // The rovers that might have been fade behind the one that was.
    sheet.faded(0.4, () => paint_plan(sheet, trails))
    _ = paint_places(sheet)
    sheet.faded(0.4, () => paint_cloud(sheet))
    track.paint_drive(sheet, drive.track, steps)
  } else {
    paint_plan(sheet, trails)
    names = paint_places(sheet)
    if game.is_drawing { paint_counts(sheet, game.trip, names) }
    paint_cloud(sheet)
    paint_waiting_rover(sheet)
    paint_handles(sheet)
  }
}

fn paint_plan(sheet: Sheet, trails: Trails) {
  cloud = game.trip.plan.frames[shown_step()].cloud
  sheet.overlay(trails.sheet)
  if game.is_drawing {
    beyond = game.trip.sketch.route.waypoints[game.trip.plan.step_count()..]
    if beyond.size > 1 { preview.paint_out_of_reach(sheet, beyond) }
  }

  preview.paint_line(sheet, game.trip.plan.route().waypoints)
  if cursor.place is some(aim) and game.is_drawing {
    line_end = game.trip.plan.last_frame().waypoint
    preview.paint_cursor(sheet, line_end, aim, F64(game.trip.plan.meters_left()))
  }

  for index, landmark in game.trip.plan.terrain.landmarks {
    preview.paint_sightings(sheet, cloud, index, landmark.position.meters())
  }
}

// This goes over the places, so that no name, ring, landmark or count hides a possible rover.
fn paint_cloud(sheet: Sheet) {
  if shown_step() > 0 {
    preview.paint_cloud(sheet, game.trip.plan.frames[shown_step()].cloud)
  }
}

fn paint_waiting_rover(sheet: Sheet) {
  route = game.trip.plan.route().waypoints
  heading = (route[min(3, route.size - 1)] - route[0]).angle()
  sheet.facing(route[0], heading, () => sprites.paint_rover(sheet))
}

fn paint_handles(sheet: Sheet) {
  chosen = adjusting.chosen else return
  legs = game.trip.sketch.legs
  for index, leg in legs {
    if index != chosen { preview.paint_handle(sheet, leg.bend, false) }
  }

  preview.paint_handle(sheet, legs[chosen].bend, true)
}

fn paint_places(sheet: Sheet) -> List<Patch> {
  places.paint_places(sheet, game.trip.mission, index => game.trip.has_sampled(index))
}
