import ./lake { Lake }

// The rings there are after the first stray falls to the surface from this height, in one frame.
fn after_fall(height: F64) -> List<Ripple> {
  after = Scene.of(Lake(1))
  var before = copy after
  var ripples: List<Ripple> = [Ripple { place: space.origin, born: -2.0, size: 1.0 }]
  before.water.time = -0.02
  for edit place in before.stems[166].points { place.z += height }
  follow(edit ripples, before, after)
  ripples
}

test "a stem that falls in makes rings along its length, and old rings are forgotten" {
  expect after_fall(3.0).map(ripple => ripple.born) == [0.0, 0.0, 0.0]
}

test "a stem that only bobs makes none" { expect after_fall(0.3).is_empty() }
