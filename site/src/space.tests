type Coordinate = Int where -6 <= it <= 6
type Corner = (Coordinate, Coordinate, Coordinate)

fn at(corner: Corner) -> Point { point(F64(corner.0), F64(corner.1), F64(corner.2)) }

test "no two points of two segments are closer than the closest" (corners: [Corner; 4]) {
  (a, b, c, d) = (at(corners[0]), at(corners[1]), at(corners[2]), at(corners[3]))
  (first, second) = closest_shares(a, b, c, d)
  least = (a.mix(b, first) - c.mix(d, second)).length()
  for i in 0..=10 {
    for j in 0..=10 {
      expect least <= (a.mix(b, F64(i) / 10.0) - c.mix(d, F64(j) / 10.0)).length() + 1e-4
    }
  }
}

test "a turn goes the short way round" {
  expect turn_between(0.1, tau - 0.1).is_near(-0.2, 1e-9)
  expect turn_between(3.0, -3.0).is_near(tau - 6.0, 1e-9)
}
