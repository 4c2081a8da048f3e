import ./rod { gravity }
import ./space { Point, point }

// A straight stem of five nodes, which is as heavy as water.
fn stem(from: Point, to: Point) -> Rod {
  Rod {
    ..Rod.through(:stem(0.0, 1.0), List.filled_by(5, i => from.mix(to, F64(i) / 4.0)), 0.7),
    soak: 1.0,
  }
}

// One stem lies across two that are pinned in the air. This pulls on it for a second, with a force
// that's given as a share of its weight, and returns how far it went.
fn travel_when_pulled(pull: Point) -> Point {
  rails = [-5.0, 5.0].map(x => stem(point(x, -12.0, 70.0), point(x, 12.0, 70.0)))
  var heap = Heap { rods: rails + [stem(point(-14.0, 1.0, 71.4), point(14.0, 1.0, 71.4))] }
  var start = space.origin
  for step in 0..90 {
    heap.feel(Water {})
    for i, rail in rails {
      for j, edit node in heap.rods[i].nodes {
        node.load = (rail.nodes[j].at - node.at) * 3000.0 - node.velocity * 40.0
      }
    }

    if step == 30 { start = heap.rods[2].middle() }
    if step >= 30 {
      for edit node in heap.rods[2].nodes { node.load = pull * gravity }
    }

    heap.settle()
  }

  heap.rods[2].middle() - start
}

test "a stem rests on others, and friction holds it against a gentle pull" {
  expect travel_when_pulled(point(each(0.0, 0.4), 0.0, 0.0)).length() < 0.5
}

test "a pull that's stronger than friction slides it off" {
  expect travel_when_pulled(point(1.6, 0.0, 0.0)).x > 20.0
}

test "nothing glues it down, and with no weight on it there's no grip" {
  expect travel_when_pulled(point(0.0, 0.0, 1.1)).z > 10.0
  expect travel_when_pulled(point(0.1, 0.0, 1.0)).x > 10.0
}

type Coordinate = Int where -8 <= it <= 8
type Corner = (Coordinate, Coordinate, Coordinate)

fn at(corner: Corner) -> Point { point(F64(corner.0), F64(corner.1), F64(corner.2) / 3.0) }

// The least space between two stems' surfaces, found by trying many points on each.
fn sampled_gap(a: (Corner, Corner), b: (Corner, Corner)) -> F64 {
  var least = 100.0
  for i in 0..=80 {
    for j in 0..=80 {
      apart = at(a.0).mix(at(a.1), F64(i) / 80.0) - at(b.0).mix(at(b.1), F64(j) / 80.0)
      least = min(least, apart.length() - 1.4)
    }
  }

  least
}

test "stems are found to touch just when their surfaces meet" (
  a: (Corner, Corner),
  b: (Corner, Corner),
) {
  rods = [stem(at(a.0), at(a.1)), stem(at(b.0), at(b.1))]
  is_touching = contact.find(rods, step_seconds).any(found => found.gap <= contact.touching_gap)
  gap = sampled_gap(a, b)
  if gap < contact.touching_gap - 0.001 { expect is_touching }

  // The samples can miss the closest points by a little.
  if gap > contact.touching_gap + 0.02 { expect not is_touching }
  expect contact.find(rods, step_seconds, absent: each(0, 1)).is_empty()
}
