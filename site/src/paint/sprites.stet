// Small pictures, each drawn around the origin.
import browser
import ../rules/terrain { LandmarkKind }
import ../rules/vector { Vector }
import ./colors
import ./sheet { Sheet }

const body_color = "#f6f1e7"

// A landmark from the side, standing on the origin.
pub fn paint_landmark(sheet: Sheet, kind: LandmarkKind) {
  trace_corners(sheet, silhouette(kind))
  sheet.stroke(colors.ink, 2.5)
  sheet.fill("#efe0c8")
  trace_corners(sheet, shady_side(kind))
  sheet.fill(if kind == :wreck { "#f0602f" } else { "#a3826c" })
}

table silhouette(kind: LandmarkKind) -> List<(Int, Int)> {
  :spire => [(-9, 0), (-5, -12), (-5, -22), (0, -27), (5, -22), (5, -11), (10, 0)]
  :arch  => [(-14, 0), (-11, -16), (0, -22), (11, -17), (14, 0), (7, 0), (4, -12), (-4, -13), (-7, 0)]
  :wreck => [(-14, 0), (-7, -13), (2, -17), (15, -8), (12, 0)]
}

table shady_side(kind: LandmarkKind) -> List<(Int, Int)> {
  :spire => [(0, -27), (5, -22), (5, -11), (10, 0), (2, 0)]
  :arch  => [(0, -22), (11, -17), (14, 0), (7, 0), (4, -12)]
  :wreck => [(-9, 0), (15, -8), (12, 0)]
}

fn trace_corners(sheet: Sheet, corners: [(Int, Int)]) {
  sheet.trace(corners.map(((x, y)) => Vector(F64(x), F64(y))))
  sheet.pen.close_path()
}

// The rover from above, facing east.
pub fn paint_rover(sheet: Sheet) {
  sheet.trace_circle(Vector {}, 16.0)
  sheet.fill("{colors.ink}40")
  for x in [-11.5, -3.0, 5.5] {
    for y in [-11.0, 6.5] { paint_part(sheet, Vector(x, y), Vector(6.0, 4.5), "#3c3940") }
  }

  paint_part(sheet, Vector(-10.0, -6.5), Vector(20.0, 13.0), body_color)
  for x in [-8.0, -3.0] {
    paint_part(sheet, Vector(x, -4.5), Vector(4.5, 9.0), "#3b6fc4")
  }

  paint_part(sheet, Vector(5.0, -4.0), Vector(4.0, 8.0), colors.target)
  paint_part(sheet, Vector(10.0, -1.0), Vector(5.0, 2.0), body_color)
}

fn paint_part(sheet: Sheet, corner: Vector, size: Vector, color: Str) {
  sheet.pen.begin_path()
  sheet.pen.rect(corner.x, corner.y, size.x, size.y)
  sheet.stroke(colors.ink, 1.6)
  sheet.fill(color)
}
