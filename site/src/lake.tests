fn Lake.wait(edit self, seconds: Int) {
  for _ in 0..seconds * 60 { @step() }
}

// How far the lowest egg's middle is above the lake.
fn Lake.freeboard(self) -> F64 {
  (@heap.rods[first_egg..].map(egg => egg.middle().z).min() else panic("there are eggs"))
    - @water.level
}

test "a new nest holds together, and keeps its eggs out of the water" {
  set_time_limit(120s)
  var lake = Lake(each(1, 2, 3))
  lake.wait(3)
  expect lake.census.tally().nest >= stem_count - 10
  expect lake.freeboard() > 3.0
}

test "the nest rides up its moorings as the lake rises, and the reeds stay rooted" {
  set_time_limit(120s)
  var lake = Lake(1)
  lake.set_depth(63)
  lake.wait(8)
  expect lake.water.level == 63.0 and lake.freeboard() > 2.0
  expect lake.census.tally().nest >= stem_count - 10
  for reed in lake.heap.rods[stem_count..first_egg] { expect reed.nodes[0].at.z.abs() < 0.5 }
}
