import ./lake { Lake }
import ./weave { first_egg }

test "at first x runs to the right, and both y and z run up the canvas" {
  lens = Camera {}.lens(1000.0, 800.0, 42.0)
  middle = lens.project(up(46.0))
  expect middle.x.is_near(500.0, 1e-6) and middle.y.is_near(416.0, 1e-6)
  expect lens.project(space.point(10.0, 0.0, 46.0)).x > 550.0
  expect lens.project(space.point(0.0, 10.0, 46.0)).y < 400.0 and lens.project(up(56.0)).y < 370.0
}

test "a point that's put under a pixel is drawn there" (x: u8, y: u8, turn: u8) {
  lens = Camera { bearing: F64(turn), zoom: 1.5 }.lens(300.0, 300.0, 60.0)
  seen = lens.project(lens.unproject(Pixel { x: F64(x), y: F64(y) }, around(1.0, 20.0, 55.0)))
  expect seen.x.is_near(F64(x), 1e-6) and seen.y.is_near(F64(y), 1e-6)
}

fn zoomed_right_in(bearing: F64, tilt: F64) -> Camera {
  var viewpoint = Camera { bearing, tilt }
  viewpoint.turn(0.0, 0.0, scale: 100.0)
  viewpoint
}

// The canvas is 944 by 800 pixels in a window of 1280 by 800.
test "zoomed right in, the cup is in the middle third and her back is in sight, at any depth" {
  set_time_limit(120s)
  var lake = Lake(1)
  lake.set_depth(each(30, 42, 80))
  for _ in 0..60 * 60 {
    lake.step()
    if lake.water.time > 12.0 and lake.bird.steps_sat > 2 * 60 { break }
  }

  expect lake.water.is_calm() and lake.bird.steps_sat > 2 * 60
  var cup = space.origin
  for egg in lake.heap.rods[first_egg..] { cup += egg.along(0, 0.5) / 3.0 }
  for tilt in [0.26, 0.46, 1.0] {
    lens = zoomed_right_in(-pi / 2.0, tilt).lens(944.0, 800.0, lake.water.level)
    expect 800.0 / 3.0 < lens.project(cup).y < 1600.0 / 3.0
    for forward in [-15.0, 0.0, 12.0] {
      back = lens.project(lake.bird.body.on_back(forward, 0.0))
      expect 0.0 < back.x < 944.0 and 0.0 < back.y < 800.0
    }
  }
}

type Side = Int where 200 <= it <= 3000

// The cup's middle lies within 4 cm of the axis, and 4 cm above the lake give or take as much.
test "zoomed right in, the cup is in the middle third from every view" (
  depth: water.Depth,
  turn: u8,
  lean: u8,
  width: Side,
  height: Side,
) {
  viewpoint = zoomed_right_in(F64(turn), space.mix(0.26, 1.0, F64(lean) / 255.0))
  lens = viewpoint.lens(F64(width), F64(height), F64(depth))
  for bearing in 0..7 {
    for rise in [0.0, 8.0] {
      cup = lens.project(around(F64(bearing), 4.0, F64(depth) + rise))
      expect 1.0 < 3.0 * cup.x / lens.width < 2.0 and 1.0 < 3.0 * cup.y / lens.height < 2.0
    }

    back = lens.project(around(F64(bearing), 10.0, F64(depth) + 20.0))
    expect 0.0 < back.x < lens.width and 0.0 < back.y < lens.height
  }
}

test "at the first zoom the nest is seen to rise, and zooming in brings it back with no jump" {
  var viewpoint = Camera {}
  expect viewpoint.lens(944.0, 800.0, 42.0).project(up(46.0)).y.is_near(416.0, 0.5)
  var row = viewpoint.lens(944.0, 800.0, 80.0).project(up(84.0)).y
  expect row.is_near(312.3, 0.5)
  for _ in 0..100 {
    viewpoint.turn(0.0, 0.0, scale: 1.01)
    next = viewpoint.lens(944.0, 800.0, 80.0).project(up(84.0)).y
    expect (next - row).abs() < 5.0
    row = next
  }

  expect row.is_near(416.0, 0.5)
}
