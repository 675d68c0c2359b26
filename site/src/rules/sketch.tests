// Some places are off the map, as a drag can be.
type Meters = Int where -50 <= it <= 1000
type Stroke = List<(Meters, Meters)> where 1 <= it.size <= 5
type Strokes = List<Stroke> where it.size <= 4

pub const start = Vector(100.0, 400.0)

pub fn place(x: Int, y: Int) -> Vector { Vector(F64(x), F64(y)) }

// Presses at the first place, and drags through the rest. As on the page, a move that's refused
// changes nothing.
fn Sketch.stroked(self, places: [(Int, Int)]) -> Sketch {
  var sketch = @clicked(place(places[0].0, places[0].1)) catch _ { self }
  fixed = sketch.legs.size
  for (x, y) in places[1..] {
    sketch = sketch.dragged(fixed, place(x, y)) catch _ { continue }
  }

  sketch
}

fn drawn(strokes: [Stroke]) -> Sketch {
  var sketch = Sketch(start)
  for stroke in strokes {
    sketch = sketch.stroked(stroke.map(((x, y)) => (Int(x), Int(y))))
  }

  sketch
}

fn Sketch.rounded_bends(self) -> List<(Int, Int)> {
  @legs.map(leg => {
    (leg.bend.x.round().to_int_clamped(0, 999), leg.bend.y.round().to_int_clamped(0, 999))
  })
}

test "clicks and drags draw just the line that heads for each of their places in turn" (
  strokes: Strokes,
) {
  var route = Route([start])
  for stroke in strokes {
    for (x, y) in stroke {
      longer = extended(route, place(x, y))
      if 5 * (longer.waypoints.size - 1) <= 10_000 { route = longer }
    }
  }

  expect drawn(strokes).route == route
}

test "a click leaves a bend where it aimed, inside the map, unless it adds no step" {
  sketch = drawn([[(203, 400)], [(204, 400)], [(200, 900)]])
  expect sketch.rounded_bends() == [(203, 400), (200, 592)]
}

test "a drag leaves a bend where it was pressed, one every 80 m, and one where it ends" {
  expect drawn([[(202, 400), (402, 400), (400, 218)]]).rounded_bends()
    == [(202, 400), (280, 400), (360, 400), (400, 360), (400, 280), (400, 218)]
}

test "a part of a drag that adds no step leaves no bend" {
  expect drawn([[(102, 400), (103, 401)]]).legs == []
  expect drawn([[(202, 400), (203, 401)]]).rounded_bends() == [(202, 400)]
  expect drawn([[(102, 400), (192, 400)]]).rounded_bends() == [(180, 400), (192, 400)]
  expect drawn([[(102, 400), (181, 400), (183, 400)]]).rounded_bends() == [(183, 400)]
}

type Change = move(Meters, Meters) | add(Meters, Meters) | remove
type Changes = List<(u8, Change)> where it.size <= 6

fn Sketch.changed(self, bend: Int, change: Change) -> Sketch {
  match change {
    :move(x, y) => @with_bend_moved(bend, place(x, y))
    :add(x, y) => @with_bend_added(bend, place(x, y))
    :remove => @with_bend_removed(bend)
  }
}

// How far the worst of some places is from a line.
fn straying(places: [Vector], line: [Vector]) -> F64 {
  var worst = 0.0
  for place in places {
    var least = place.distance_to(line[0])
    for step in 1..line.size {
      least = min(least, place.distance_to_stretch(line[step - 1], line[step]))
    }

    worst = max(worst, least)
  }

  worst
}

test "an adjustment leaves the earlier legs alone, and the later curves within 10 m" (
  strokes: Strokes,
  changes: Changes,
) {
  set_time_limit(120s)
  var sketch = drawn(strokes)
  for (pick, change) in changes {
    if sketch.legs.is_empty() { break }
    bend = Int(pick) % sketch.legs.size
    earlier = copy sketch.route.waypoints[..sketch.joints[bend] + 1]
    sketch = sketch.changed(bend, change) catch _ { continue }
    expect sketch.route.waypoints.starts_with(earlier)
  }

  (waypoints, joints) = (sketch.route.waypoints, sketch.joints)
  for index, leg in sketch.legs {
    laid = waypoints[joints[index]..joints[index + 1] + 1]
    expect laid[laid.size - 1].distance_to(leg.bend) <= 5.001
    if leg.curve.is_empty() { continue }
    expect straying(laid, leg.curve) <= 10.0 and straying(leg.curve, laid) <= 10.0
  }
}

test "however it was adjusted, a line of clicks is the one that clicking its bends would draw" (
  strokes: Strokes,
  changes: Changes,
) {
  var sketch = drawn(strokes.map(stroke => stroke[..1]))
  for (pick, change) in changes {
    if not sketch.legs.is_empty() {
      sketch = sketch.changed(Int(pick) % sketch.legs.size, change) catch _ { continue }
    }
  }

  var clicked = Sketch(start)
  for leg in sketch.legs { clicked = clicked.clicked(leg.bend) }
  expect sketch.route == clicked.route
}

test "just the legs that meet a moved, added or removed bend become straight" {
  sketch = drawn([[(102, 400), (502, 400)]])
  (change, straight) = each(
    (Change.move(260, 300), "-SS--"),
    (Change.add(260, 300), "-SS---"),
    (Change.remove, "-S--"),
  )

  legs = sketch.changed(1, change).legs
  expect legs.map(leg => if leg.curve.is_empty() { "S" } else { "-" }).join("") == straight
}

test "a stretch that was dragged straight aims at its bend, once its start has shifted" {
  sketch = drawn([[(202, 400), (500, 250)]]).with_bend_moved(0, place(200, 340))
  var route = Route([start])
  for leg in sketch.legs { route = extended(route, leg.bend) }
  expect sketch.route == route
}

test "a bend that's moved or added stays 8 m inside the map" {
  sketch =
    drawn([[(202, 400)]]).with_bend_moved(0, place(-9, 700)).with_bend_added(0, place(999, 0))
  expect sketch.rounded_bends() == [(952, 8), (8, 592)]
}

test "halfway along a curve is measured round its corners" {
  sketch = drawn([[(207, 400), (227, 400), (225, 338)]])
  expect sketch.halfway_along(0) == Vector(152.5, 400.0)
  expect sketch.halfway_along(1) == Vector(225.0, 380.0)
}

test "a press finds the nearest bend or leg that's in reach, and the later of a tie" {
  sketch = drawn([[(200, 400)], [(200, 370)], [(100, 370)]])
  bends = [(200, 386), (200, 385), (220, 400), (221, 400), (100, 400)]
  expect bends.map(((x, y)) => sketch.bend_near(place(x, y), 20.0)) == [0, 1, 0, none, none]
  legs = [(150, 386), (150, 385), (152, 420), (152, 421), (210, 383)]
  expect legs.map(((x, y)) => sketch.leg_near(place(x, y), 20.0)) == [0, 2, 0, none, 1]
}

test "a leg that's too short for a step keeps its bend, and a press finds the legs beside it" {
  sketch = drawn([[(200, 400)], [(200, 300)], [(300, 400)]]).with_bend_moved(1, place(202, 400))
  expect sketch.joints == [0, 20, 20, 40] and sketch.halfway_along(1) == place(200, 400)
  expect sketch.leg_near(place(202, 405), 20.0) == 2
}
