import ../rules/helpers { box, spire }

test "a landmark's glow stops at a cliff, and elsewhere at its range" {
  edge = edge_of_view(Ground { cliffs: [box(140.0, 90.0, 150.0, 110.0)] }, spire(100.0, 100.0, 80))
  expect edge[0].distance_to(Vector(140.0, 100.0)) < 0.01
  expect edge[edge.size / 2].distance_to(Vector(20.0, 100.0)) < 0.01
}
