import ./survey

// The height in millimeters that a part's wedge shows, going by how far it ends from the waterline.
fn drawn_height(height: Int) -> F64 {
  corner = wedge(Part { height })
    .split(' ')
    .list()[1]
    .split(',')
    .list()
    .filter_map(number => number.to_float())
  (corner[0].hypot(corner[1]).copysign(corner[0]) - 27.0) / 0.16
}

test "a part that's 17.5 cm high, or 8 cm under, is drawn so" {
  expect drawn_height(175).is_near(175.0, 0.5)
  expect drawn_height(-80).is_near(-80.0, 0.5)
}

test "every height that the ring has room for is drawn to the same scale" {
  for height in -165..=2000 by 5 {
    // One that's at the waterline is drawn as a sliver, so that it can be seen.
    tolerance = if height.abs() <= 5 { 7.0 } else { 0.5 }
    expect drawn_height(height).is_near(F64(height), tolerance)
  }
}

test "a lower part is never drawn as higher, down to a gap" {
  for height in survey.gap_height..2000 by 5 {
    expect drawn_height(height) <= drawn_height(height + 5)
  }
}
