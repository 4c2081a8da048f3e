import math

import ./space { origin, point }

fn stems_at(heights: [F64]) -> List<Rod> {
  heights.map(z => Rod.through(:stem(0.0, 0.5), [-6.0, 0.0, 6.0].map(x => point(x, 0.0, z)), 0.5))
}

fn total_load(stems: [Rod]) -> F64 {
  -math.sum(stems.flat_map(stem => stem.nodes.map(node => node.load.z)))
}

test "the stems take the whole weight, however they're stacked" (first: u8, others: List<u8>) {
  var stems = stems_at(([first] + others).map(height => F64(height) / 8.0))
  _ = bear_down(edit stems, origin, 30000.0, -100.0)
  expect total_load(stems).is_near(30000.0, 0.01)
}

test "the top stem takes it, and passes it on only by its contacts" {
  var stems = stems_at([40.0, 50.0])
  expect bear_down(edit stems, origin, 7500.0, 0.0) == 47.0
  expect stems[1].nodes.map(node => -node.load.z) == [1500.0, 4500.0, 1500.0]
  expect total_load(stems[..1]) == 0.0
}

test "over open water it stops at its lowest, and loads nothing" {
  var stems = stems_at([50.0])
  expect bear_down(edit stems, point(40.0, 0.0, 0.0), 7500.0, 38.0) == 38.0
  expect total_load(stems) == 0.0
}
