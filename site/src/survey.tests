import ./space { point }

// A short stem that crosses the y axis, which runs through parts 4 and 12.
fn crossing(y: F64, z: F64) -> Rod {
  Rod.through(:stem(0.0, 0.5), [point(-2.0, y, z), point(2.0, y, z)], 0.5)
}

test "a part is as high as the top of its highest stem, above the lake" {
  stems = [crossing(20.0, 44.0), crossing(24.0, 47.2), crossing(-20.0, 37.2)]
  heights = measure(stems, [:nest, :nest, :nest], [], none, 40.0).parts.map(part => part.height)
  expect heights[4] == 75 and heights[12] == -25
  expect heights.count(height => height == gap_height) == 14
}

test "the cup, the outskirts and stems that aren't in the nest are no part of the rim" {
  stems = [crossing(10.0, 50.0), crossing(33.0, 50.0), crossing(20.0, 50.0), crossing(20.0, 43.0)]
  expect measure(
    stems,
    [:nest, :nest, each(:adrift, :carried), :nest],
    [],
    none,
    40.0,
  ).parts[4].height == 35
}

test "a reed blocks the part that it stands in, and a hand blocks those around it" {
  reeds = [point(0.0, 23.0, 40.0), point(-31.0, 0.0, 40.0)]
  parts = measure([], [], reeds, point(25.0, 0.0, 45.0), 40.0).parts
  ids = List.filled_by(part_count, id => id)
  expect ids.filter(id => parts[id].access == :behind_reed) == [4]
  expect ids.filter(id => parts[id].access == :near_hand) == [0, 1, 2, 14, 15]
}
