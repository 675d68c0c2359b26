// The landmarks, with the ground that they can be seen from, and the sample sites.
import browser
import math { tau }
import ../rules/grid { Point }
import ../rules/mission { Mission, Site }
import ../rules/terrain { Ground, Landmark }
import ../rules/vector { Vector }
import ./colors
import ./names { place_names }
import ./patch { Patch }
import ./sheet { Sheet }
import ./sprites

// Returns where the names went.
pub fn paint_places(sheet: Sheet, mission: Mission, is_sampled: fn(Int) -> Bool) -> List<Patch> {
  var labels = List<(Text, Text)>()
  for landmark in mission.terrain.landmarks {
    paint_landmark(sheet, landmark)
    labels.push((landmark.name, "#d5ffe8"))
  }

  for index, site in mission.sites {
    (mark, color) = if is_sampled(index) { ("✓", "#d8c6b4") } else { ("◆", colors.target) }
    paint_ring(sheet, site, color, if is_sampled(index) { 1.0 } else { 2.2 })
    labels.push(("{mark} {site.name}", color))
  }

  widths = labels.map(((text, _)) => sheet.label_width(text))
  patches = place_names(mission, widths, sheet.viewport)
  for index, patch in patches {
    Vector { x, y } = patch?.middle() else continue
    (text, color) = labels[index]
    sheet.upright_at(sheet.viewport.place_at(x, y), () => sheet.label(text, color))
  }

  patches.filter_map(patch => patch)
}

pub fn paint_glow(sheet: Sheet, ground: Ground, landmark: Landmark) {
  Vector { x, y } = landmark.position.meters()
  glow = sheet.pen.create_radial_gradient(x, y, 0, x, y, Int(landmark.range))
  glow.add_color_stop(0, "#17b58c88")
  glow.add_color_stop(1, "#0a948448")
  sheet.trace(edge_of_view(ground, landmark))
  sheet.pen.close_path()
  sheet.pen.fill_style = glow
  sheet.pen.fill()
  sheet.stroke("{colors.corrected}90", 1.0)
}

fn paint_landmark(sheet: Sheet, landmark: Landmark) {
  sheet.upright_at(landmark.position.meters(), () => {
    sheet.pen.translate(0, 8)
    sprites.paint_landmark(sheet, landmark.kind)
  })
}

// This asks the very rule that the rovers use how far each ray reaches, so the glow can be trusted.
fn edge_of_view(ground: Ground, landmark: Landmark) -> List<Vector> {
  ray_count = 720
  center = landmark.position.meters()
  List.filled_by(ray_count, ray => {
    direction = Vector.at_angle(tau * F64(ray) / F64(ray_count))
    reach = Int(landmark.range).partition_point(meters => {
      ground.can_see(Point.nearest(center + direction * F64(meters)), landmark)
    })

    center + direction * F64(reach)
  })
}

fn paint_ring(sheet: Sheet, site: Site, color: Str, width: F64) {
  sheet.trace_circle(site.position.meters(), F64(site.radius))
  sheet.fill("{color}24")
  sheet.stroke("{colors.ink}80", 4.5)
  sheet.stroke(color, width)
}
