// Some places are off the map, as a drag can be.
type Meters = Int where -50 <= it <= 1000
type Stroke = List<(Meters, Meters)> where 1 <= it.size <= 5
type Strokes = List<Stroke> where it.size <= 4

const start = Vector(100.0, 400.0)

fn place(x: Int, y: Int) -> Vector { Vector(F64(x), F64(y)) }

// Presses at the first place, and drags through the rest.
fn Sketch.stroked(self, places: [(Int, Int)]) -> Sketch {
  var sketch = @clicked(place(places[0].0, places[0].1))
  fixed = sketch.legs.size
  for (x, y) in places[1..] { sketch = sketch.dragged(fixed, place(x, y)) }
  sketch
}

fn drawn(strokes: [Stroke]) -> Sketch {
  var sketch = Sketch(start)
  for stroke in strokes {
    sketch = sketch.stroked(stroke.map(((x, y)) => (Int(x), Int(y))))
  }

  sketch
}

fn Sketch.rounded_bends(self) -> List<(Int, Int)> {
  @legs.map(leg => {
    (leg.bend.x.round().to_int_clamped(0, 999), leg.bend.y.round().to_int_clamped(0, 999))
  })
}

test "clicks and drags draw just the line that heads for each of their places in turn" (
  strokes: Strokes,
) {
  var route = Route([start])
  for stroke in strokes {
    for (x, y) in stroke { route = extended(route, place(x, y)) }
  }

  expect drawn(strokes).route() == route
}

test "a click leaves a bend where it aimed, inside the map, unless it adds no step" {
  sketch = drawn([[(203, 400)], [(204, 400)], [(200, 900)]])
  expect sketch.rounded_bends() == [(203, 400), (200, 592)]
}

test "a drag leaves a bend where it was pressed, one every 80 m, and one where it ends" {
  expect drawn([[(202, 400), (402, 400), (400, 218)]]).rounded_bends()
    == [(202, 400), (280, 400), (360, 400), (400, 360), (400, 280), (400, 218)]
}

test "a part of a drag that adds no step leaves no bend" {
  expect drawn([[(102, 400), (103, 401)]]).legs == []
  expect drawn([[(202, 400), (203, 401)]]).rounded_bends() == [(202, 400)]
  expect drawn([[(102, 400), (192, 400)]]).rounded_bends() == [(180, 400), (192, 400)]
  expect drawn([[(102, 400), (181, 400), (183, 400)]]).rounded_bends() == [(183, 400)]
}
