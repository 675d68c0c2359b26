// The track that the real rover drove.
import ../rules/rover { Rover }
import ../rules/vector { Vector }
import ./colors
import ./sheet { Sheet }
import ./sprites

// Paints the rover part of the way along its track, with the part that it has driven behind it.
pub fn paint_drive(sheet: Sheet, track: [Rover], steps: F64) {
  step = steps.to_int_clamped(0, track.size - 1)
  next = track[min(step + 1, track.size - 1)]
  place = track[step].position.meters().toward(next.position.meters(), steps - F64(step))
  driven = places(track[..step + 1]) + [place]
  sheet.trace(driven)
  sheet.stroke(colors.ink, 7.5)
  sheet.stroke(colors.real, 4.0)
  if track[step].is_stuck {
    sheet.trace_circle(place, 23.0 * sheet.viewport.sprite_scale())
    sheet.fill("{colors.stuck}50")
    sheet.stroke(colors.stuck, 2.0)
  }

  heading = (next.position.meters() - driven[max(step - 3, 0)]).angle()
  sheet.facing(place, heading, () => sprites.paint_rover(sheet))
}

// The marks that an earlier sol's drive left in the dust.
pub fn paint_old_track(sheet: Sheet, track: [Rover]) {
  sheet.trace(places(track))
  sheet.stroke("{colors.ink}30", 7.0)
  sheet.stroke("{colors.ink}70", 3.0, dashes: [0.5, 6.0])
}

fn places(track: [Rover]) -> List<Vector> { track.map(rover => rover.position.meters()) }
