// The rover's evening photograph. It looks back the way that it came, and shows the cliffs, pits
// and landmarks that are really there.
import browser
import ../rules/grid { Point, Segment }
import ../rules/rover { Rover }
import ../rules/terrain { Ground, Terrain, map_width }
import ../rules/vector { Vector }
import ./sheet { Sheet }
import ./sprites
import ./viewport { Viewport }

// These are in the sheet's units, of which any sheet is as wide as the map.
const width = map_width
const height = 360.0
const horizon = 190.0
const focal_length = 420.0
const grain = 4

// These are in meters.
const camera_height = 5.0
const furthest = 700

data Camera { position: Point, forward: Vector }

fn camera_after(track: [Rover]) -> Camera {
  position = track[track.size - 1].position
  earlier = track.last_where(rover => not rover.position.is_within(50, position)) else track[0]
  Camera {
    position,
    forward: Vector.at_angle((earlier.position.meters() - position.meters()).angle()),
  }
}

// The place on the map that shows in a column of the picture, at a depth in front of the camera.
fn Camera.place_at(self, x: F64, depth: F64) -> Point {
  ray = @forward + @forward.turned_right() * ((x - width / 2.0) / focal_length)
  Point.nearest(@position.meters() + ray * depth)
}

// Where a place on the ground shows in the picture, unless it's behind the camera.
fn Camera.project(self, place: Vector) -> Vector? {
  offset = place - @position.meters()
  depth = offset.dot(@forward)
  if depth < 1.0 { return none }
  Vector(width / 2.0, horizon)
    + Vector(offset.dot(@forward.turned_right()), camera_height) * (focal_length / depth)
}

// A graphics reset gives the canvas back blank.
pub fn keep_painted(canvas: HTMLCanvasElement, terrain: Terrain, track: [Rover]) {
  loop {
    paint_postcard(canvas, terrain, track)
    _ = await canvas.next_contextrestored()
  }
}

fn paint_postcard(canvas: HTMLCanvasElement, terrain: Terrain, track: [Rover]) {
  sheet = Sheet(canvas, Viewport { width: width / 2.0, height: height / 2.0 })
  camera = camera_after(track)
  paint_sky(sheet)
  paint_plain(sheet, camera, terrain.ground)
  paint_wheel_marks(sheet, camera, track)
  paint_cliffs(sheet, camera, terrain.ground)
  paint_landmarks(sheet, camera, terrain)
}

// Sunsets on Mars are blue.
fn paint_sky(sheet: Sheet) {
  sky = sheet.pen.create_radial_gradient(690, 125, 0, 690, 125, 620)
  stops = [
    (0.016, "#fff"), (0.03, "#cfe6f7"), (0.22, "#86a3bd"), (0.6, "#a48a7c"), (1.0, "#a9714d"),
  ]
  for (offset, color) in stops { sky.add_color_stop(offset, color) }
  sheet.pen.fill_style = sky
  sheet.pen.fill_rect(0, 0, width, height)

  ridge = List.filled_by(61, index => {
    x = F64(index) * width / 60.0
    Vector(x, horizon - 16.0 - 9.0 * (x / 90.0).sin() - 4.0 * (x / 31.0).sin())
  })

  sheet.trace(ridge + [Vector(width, height), Vector(0.0, height)])
  sheet.fill("#86655c")
}

fn paint_plain(sheet: Sheet, camera: Camera, ground: Ground) {
  for below in 0..(height - horizon).to_int_clamped() by grain {
    depth = camera_height * focal_length / F64(below + grain)
    for x in 0..width.to_int_clamped() by grain {
      sheet.pen.fill_style = ground_color(ground, camera.place_at(F64(x), depth))
      sheet.pen.fill_rect(x, horizon + F64(below), grain + 2, grain + 2)
    }
  }
}

fn ground_color(ground: Ground, place: Point) -> Text {
  speckle = (place.x * place.y).floor_mod(7)
  if ground.pits.any(pit => pit.contains(place)) { return "hsl(300 12% {13 + speckle}%)" }
  if ground.is_sandy(place) { "hsl(28 46% {44 + speckle}%)" } else { "hsl(15 50% {28 + speckle}%)" }
}

fn paint_wheel_marks(sheet: Sheet, camera: Camera, track: [Rover]) {
  for step in 1..track.size {
    (from, to) = (track[step - 1].position.meters(), track[step].position.meters())
    for side in [-2.2, 2.2] {
      axle = (to - from).turned_right().with_length(side)
      start = camera.project(from + axle) else continue
      end = camera.project(to + axle) else continue
      sheet.trace([start, end])
      sheet.stroke("#3d1d14", (min(start.y, height) - horizon) * 0.14)
    }
  }
}

fn paint_cliffs(sheet: Sheet, camera: Camera, ground: Ground) {
  for x in 0..width.to_int_clamped() by grain {
    depth = furthest.partition_point(meters => {
      ground.cliff_across(Segment(camera.position, camera.place_at(F64(x), F64(meters)))) is none
    })

    if depth == furthest { continue }
    layer_height = 5.0 * focal_length / F64(depth + 1)
    haze = depth / 30
    for layer, lightness in [17, 24, 20, 28, 23, 31] {
      sheet.pen.fill_style = "hsl(16 26% {lightness + haze}%)"
      sheet.pen.fill_rect(x, horizon - layer_height * F64(layer), grain + 2, layer_height + 1.0)
    }
  }
}

fn paint_landmarks(sheet: Sheet, camera: Camera, terrain: Terrain) {
  for landmark in terrain.landmarks {
    sight_line = Segment(camera.position, landmark.position)
    if terrain.ground.cliff_across(sight_line) is not none { continue }
    foot = camera.project(landmark.position.meters()) else continue
    scale = min((foot.y - horizon) * 0.3, 7.0)
    sheet.pen.save()
    sheet.pen.transform(scale, 0, 0, scale, foot.x, foot.y)
    sprites.paint_landmark(sheet, landmark.kind)
    sheet.pen.restore()
  }
}

test "a camera that faces east has the south on its right, and can't see west" {
  camera = Camera { position: Point { x: 0, y: 0 }, forward: Vector(1.0, 0.0) }
  expect camera.project(Vector(42.0, 21.0)) == Vector(690.0, 240.0)
  expect camera.place_at(690.0, 42.0) == Point { x: 4200, y: 2100 }
  expect camera.project(Vector(-42.0, 21.0)) is none
}
