// The height in millimeters that a part's wedge shows, going by how far it ends from the waterline.
fn drawn_height(height: Int) -> F64 {
  corner = wedge(Part { height })
    .split(' ')
    .list()[1]
    .split(',')
    .list()
    .filter_map(number => number.to_float())
  (corner[0].hypot(corner[1]).copysign(corner[0]) - 27.0) / 0.16
}

test "a part that's 17.5 cm high, or 8 cm under, is drawn so" {
  expect drawn_height(175).is_near(175.0, 0.5)
  expect drawn_height(-80).is_near(-80.0, 0.5)
}
