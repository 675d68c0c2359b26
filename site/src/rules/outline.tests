import ./helpers { at, box }

test "a diamond contains just the points inside it" {
  diamond = Outline([at(5.0, 0.0), at(10.0, 5.0), at(5.0, 10.0), at(0.0, 5.0)])
  for x in 0..=10 {
    for y in 0..=10 {
      distance = (x - 5).abs() + (y - 5).abs()
      if distance != 5 {
        expect diamond.contains(at(F64(x), F64(y))) == (distance < 5)
      }
    }
  }
}

test "a bay is outside its outline" {
  horns = Outline([at(0.0, 0.0), at(5.0, 8.0), at(10.0, 0.0), at(10.0, 10.0), at(0.0, 10.0)])
  expect not horns.contains(at(5.0, 4.0))
  expect horns.contains(at(1.0, 4.0)) and horns.contains(at(9.0, 4.0))
}

test "the last corner is joined to the first" {
  edge = box(0.0, 0.0, 10.0, 10.0).edge_met_by(Segment(at(-1.0, 5.0), at(1.0, 5.0)))
  expect edge == Segment(at(0.0, 10.0), at(0.0, 0.0))
}
