import ./lake { Lake }

// The rings there are after the first stray falls to the surface from this height, in one frame.
fn after_fall(height: F64) -> List<Ripple> {
  after = Scene.of(Lake(1))
  var before = copy after
  var ripples: List<Ripple> = [Ripple { place: space.origin, born: -2.0, size: 1.0 }]
  before.water.time = -0.02
  for edit place in before.stems[166].points { place.z += height }
  follow(edit ripples, before, after)
  ripples
}

test "a stem that falls in makes rings along its length, and old rings are forgotten" {
  expect after_fall(3.0).map(ripple => ripple.born) == [0.0, 0.0, 0.0]
}

test "a stem that only bobs makes none" { expect after_fall(0.3).is_empty() }

test "a new nest begins with no rings" {
  var old_lake = Lake(1), new_lake = Lake(2), ripples = List<Ripple>()
  for _ in 0..30 { old_lake.step() }
  new_lake.step()
  follow(edit ripples, Scene.of(old_lake), Scene.of(new_lake))
  expect ripples.size == 0
}
