import ./helpers { at, box, spire }

test "a landmark can be seen up to its range, and no further" {
  expect Ground {}.can_see(at(100.0, 0.0), spire(0.0, 0.0, 100))
  expect not Ground {}.can_see(at(100.01, 0.0), spire(0.0, 0.0, 100))
}

test "a cliff hides a landmark only from what's behind it" {
  ground = Ground { cliffs: [box(40.0, -10.0, 50.0, 10.0)] }
  landmark = spire(0.0, 0.0, 100)
  expect ground.can_see(at(39.0, 0.0), landmark)
  expect not ground.can_see(at(80.0, 0.0), landmark)

  // This line of sight just grazes the cliff's corner.
  expect not ground.can_see(at(80.0, 20.0), landmark)
  expect ground.can_see(at(80.0, 20.01), landmark)
}
