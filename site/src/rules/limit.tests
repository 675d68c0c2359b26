import ./helpers { to_and_fro }
import ./sketch { Sketch, place, start }

test "a line can be 10,000 m long, and no way of drawing or adjusting adds a step to that" {
  // Each leg is 100 m long.
  full = Sketch.along(start, to_and_fro(100, place(202, 400), place(98, 400)))
  expect full.route.waypoints.size == 2001 and full.clicked(place(97, 400)) == full
  expect full.clicked(place(93, 400)) fails OverTheLimit {}
  expect full.dragged(100, place(93, 400)) fails OverTheLimit {}
  expect full.with_bend_moved(99, place(93, 400)) fails OverTheLimit {}
  expect full.with_bend_added(0, place(93, 400)) fails OverTheLimit {}
  expect full.with_bend_moved(99, place(96, 400)).route == full.route
}

test "a line can have 500 bends, and a click that adds no step is no 501st" {
  full = Sketch.along(start, List.filled(500, Leg { bend: place(202, 400) }))
  expect full.clicked(place(203, 400)) == full and full.dragged(500, place(203, 400)) == full
  expect full.clicked(place(302, 400)) fails OverTheLimit {}
  expect full.dragged(500, place(302, 400)) fails OverTheLimit {}
  expect full.with_bend_added(0, place(150, 400)) fails OverTheLimit {}
  expect full.with_bend_removed(0).clicked(place(302, 400)).legs.size == 500
}

fn with_curve(count: Int, width: Int) -> Sketch {
  curve = List.filled_by(count, index => place(100 + width * (index % 2), 400))
  Sketch.along(start, [Leg { bend: start, curve }])
}

test "a forged curve is refused for its length, or for more waypoints than any drags could leave" {
  expect with_curve(13, 800).route.waypoints.size == 1921 and with_curve(8500, 1).legs.size == 1
  for (count, width) in [(15, 800), (8500, 800), (8501, 1)] {
    expect with_curve(count, width) fails OverTheLimit {}
  }
}
