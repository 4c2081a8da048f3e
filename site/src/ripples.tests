import ./lake { Lake }

// The rings there are after the first stray falls to the surface from this height, in one frame.
fn after_fall(height: F64) -> List<Ripple> {
  after = Scene.of(Lake(1))
  var before = copy after
  var ripples: List<Ripple> = [Ripple { place: space.origin, born: -2.0, size: 1.0 }]
  before.water.time = -0.02
  for edit place in before.stems[166].points { place.z += height }
  follow(edit ripples, before, after)
  ripples
}

test "a stem that falls in makes rings along its length, and old rings are forgotten" {
  expect after_fall(3.0).map(ripple => ripple.born) == [0.0, 0.0, 0.0]
}

test "a stem that only bobs makes none" { expect after_fall(0.3).is_empty() }

test "a new nest begins with no rings" {
  var old_lake = Lake(1), new_lake = Lake(2), ripples = List<Ripple>()
  for _ in 0..30 { old_lake.step() }
  new_lake.step()
  follow(edit ripples, Scene.of(old_lake), Scene.of(new_lake))
  expect ripples.size == 0
}

test "the old lake has no say in a new one's rings, whatever was going on in it" {
  set_time_limit(120s)
  var old_lake = Lake(1), new_lake = Lake(each(2, 3)), ripples = List<Ripple>()
  old_lake.send_wake()
  old_lake.step()
  new_lake.step()
  for _ in 0..40 {
    before = Scene.of(old_lake)
    for _ in 0..6 { old_lake.step(intent: :press(space.around(0.0, 40.0))) }
    follow(edit ripples, before, Scene.of(old_lake))

    var carried_over = copy ripples
    follow(edit carried_over, Scene.of(old_lake), Scene.of(new_lake))
    expect carried_over.is_empty()
  }

  expect not ripples.is_empty()
}
