import ./water { usual_depth }

const lake_level = F64(usual_depth)

fn stem_at(height: F64, sodden_density: F64 = 0.8, soak: F64 = 0.0) -> Rod {
  places = List.filled_by(7, i => point(F64(i) * 6.0 - 18.0, 0.0, height))
  Rod { ..Rod.through(:stem(0.0, sodden_density), places, 0.7), soak }
}

// Leaves a rod in the lake. If it's clamped, its first two nodes are held where they are.
fn after(seconds: Int, take rod: Rod, is_clamped: Bool = false) -> Rod {
  var water = Water {}
  (first, second) = (rod.nodes[0].at, rod.nodes[1].at)
  for _ in 0..seconds * 60 {
    water.advance(1.0 / 60.0)
    rod.feel(water, 1.0 / 60.0)
    for _ in 0..8 {
      rod.coast(1.0 / 480.0)
      rod.keep_shape()
      if is_clamped { (rod.nodes[0].at, rod.nodes[1].at) = (first, second) }
      rod.come_to_rest(1.0 / 480.0)
    }
  }

  rod
}

test "a dry stem floats, whether it's dropped or let go under water" {
  stem = after(4, stem_at(lake_level + each(20.0, -20.0)))
  expect stem.middle().z.is_near(lake_level, 1.0) and not stem.is_under_water()
}

test "a rotten stem soaks until it sinks, and a sound one stays afloat" {
  rotten = after(200, stem_at(lake_level, sodden_density: 1.3, soak: 0.5))
  expect rotten.is_on_bed() and rotten.is_under_water()
  sound = after(200, stem_at(lake_level, sodden_density: 0.8, soak: 0.5))
  expect sound.soak > 0.55 and not sound.is_under_water()
}

test "a stem soaks faster when it's held deep, and dries in the air" {
  shallow = after(10, stem_at(lake_level - 4.0, soak: 0.3), is_clamped: true)
  deep = after(10, stem_at(lake_level - 25.0, soak: 0.3), is_clamped: true)
  aired = after(10, stem_at(lake_level + 25.0, soak: 0.3), is_clamped: true)
  expect aired.soak < 0.3 < shallow.soak < deep.soak - 0.2
}

test "a stem that's held by one end droops without stretching, and more so if it's wet" {
  dry = after(3, stem_at(80.0), is_clamped: true)
  wet = after(3, stem_at(80.0, soak: 1.0), is_clamped: true)
  expect wet.nodes[6].at.z < dry.nodes[6].at.z - 2.0 and dry.nodes[6].at.z < 79.5
  for i in 2..7 {
    expect (wet.nodes[i].at - wet.nodes[i - 1].at).length().is_near(6.0, 0.1)
  }
}

test "a stem that's flung stops at the bank" {
  var stem = stem_at(140.0)
  for edit node in stem.nodes { (node.at.y, node.velocity.y) = (90.0, 200.0) }
  expect after(1, stem).nodes.all(node => 100.0 < space.radius_of(node.at) < 120.1)
}
