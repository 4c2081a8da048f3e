test "at first x runs to the right, and both y and z run up the canvas" {
  lens = Camera {}.lens(1000.0, 800.0, 42.0)
  middle = lens.project(up(46.0))
  expect middle.x.is_near(500.0, 1e-6) and middle.y.is_near(416.0, 1e-6)
  expect lens.project(space.point(10.0, 0.0, 46.0)).x > 550.0
  expect lens.project(space.point(0.0, 10.0, 46.0)).y < 400.0 and lens.project(up(56.0)).y < 370.0
}

test "a point that's put under a pixel is drawn there" (x: u8, y: u8, turn: u8) {
  lens = Camera { bearing: F64(turn), zoom: 1.5 }.lens(300.0, 300.0, 60.0)
  seen = lens.project(lens.unproject(Pixel { x: F64(x), y: F64(y) }, around(1.0, 20.0, 55.0)))
  expect seen.x.is_near(F64(x), 1e-6) and seen.y.is_near(F64(y), 1e-6)
}
