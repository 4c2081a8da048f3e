test "the lake rises steadily, and stops at the depth that was asked for" {
  var water = Water { wanted_depth: 60 }
  water.advance(2.0)
  expect water.level == 49.0
  water.advance(20.0)
  expect water.level == 60.0
}

test "a wake lifts the surface and then passes, however often it's sent" {
  var water = Water {}, highest = 0.0
  for _ in 0..90 {
    water.send_wake()
    water.advance(0.099)
    highest = max(highest, water.height_at(space.origin) - water.level)
  }

  water.advance(0.2)
  expect highest > 3.0 and water.wake_time is none
  expect water.height_at(space.origin).is_near(water.level, 0.4)
}
