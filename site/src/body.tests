import ./space { point }

const level = 42.0

fn swimming_at(x: F64, y: F64, heading: F64 = 0.0) -> Body {
  Body(point(x, y, level - draft), heading)
}

test "she gets past a reed that's dead ahead, whichever way she starts out" (heading: u8) {
  var body = swimming_at(0.0, 0.0, heading: F64(heading))
  reed = point(30.0, 0.0, level)
  for _ in 0..600 {
    if body.distance_to(point(70.0, 0.0, 0.0)) > 10.0 { body.travel(point(70.0, 0.0, 0.0), [reed]) }
    expect body.distance_to(reed) > 5.5
  }

  expect body.distance_to(point(70.0, 0.0, 0.0)) <= 10.0
}

test "she only dives or surfaces once she's clear of the nest" {
  var body = swimming_at(5.0, 0.0)
  for _ in 0..400 {
    _ = body.change_depth(3.0, level, [])
    expect radius_of(body.at) >= open_water or not body.is_diving
  }

  expect body.at.z.is_near(3.0, 0.01)
  body.at = point(5.0, 0.0, 3.0)
  for _ in 0..400 {
    _ = body.change_depth(none, level, [])
    expect radius_of(body.at) >= open_water or body.at.z == 3.0
  }

  expect not body.is_diving and body.at.z.is_near(level - draft, 0.3)
}

test "her bill gets to what's near, and stops short of what's far" {
  var body = swimming_at(0.0, 0.0)
  for _ in 0..90 { body.stretch(point(22.0, 5.0, level)) }
  expect (body.bill - point(22.0, 5.0, level)).length() < 0.1
  for _ in 0..90 { body.stretch(point(90.0, 0.0, level)) }
  expect body.bill.x <= 32.0
}

test "she leaves the nest to dive, and doesn't circle, even if she starts out side on" (
  heading: u8,
) {
  var body = swimming_at(10.0, 0.0, heading: F64(heading))
  for _ in 0..400 { _ = body.change_depth(3.0, level, []) }
  expect body.is_diving
}
