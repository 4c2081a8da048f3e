import ./space { point }

const level = 42.0

// It points along the x axis, so that measuring from either end would give another answer.
fn egg_at(x: F64, y: F64 = 0.0, z: F64 = level + 3.0) -> Rod {
  Rod.through(:egg, [point(x - 0.75, y, z), point(x + 0.75, y, z)], 2.0)
}

// A single layer of stems, 1 cm thick, that lie along the y axis.
fn mat(spacing: F64 = 1.0, z: F64 = level) -> List<Rod> {
  List.filled_by(41, i => {
    x = F64(i - 20) * spacing
    Rod.through(:stem(0.0, 0.5), [point(x, -20.0, z), point(x, 20.0, z)], 0.5)
  })
}

const all_in_nest = List.filled(41, Place.nest)

fn clutch_on(stems: [Rod], eggs: [Rod] = []) -> Clutch {
  Clutch { eggs, stems, places: all_in_nest, level }
}

test "an egg needs a rescue from 8 cm out, unless it's outside the reeds or over 4 cm under" {
  eggs = [7.9, 8.0, -7.9, -8.0, 31.9, 32.1].map(x => egg_at(x))
    + [38.0, 37.9].map(z => egg_at(14.0, z: z))
  expect List.filled_by(8, i => clutch_on([], eggs: eggs[i..]).needs_rescue(0))
    == [false, true, false, true, true, false, true, false]
  expect List.filled_by(8, i => clutch_on([], eggs: eggs[i..]).is_in_cup(0))
    == [true, false, true, false, false, false, false, false]
}

test "a floor is close stems of the nest, that aren't deep under water" {
  expect clutch_on(mat()).has_floor(origin)
  expect not clutch_on([]).has_floor(origin)
  expect not clutch_on(mat(spacing: 2.5)).has_floor(origin)
  expect not clutch_on(mat(z: level - 5.0)).has_floor(origin)

  (stems, places) = (mat(), List.filled(41, Place.adrift))
  expect not Clutch { eggs: [], stems, places, level }.has_floor(origin)
}

test "an egg's berth is clear of the other eggs, and of any hole" {
  eggs = [egg_at(-14.0), egg_at(-2.0, y: 2.0), egg_at(-2.0, y: -2.0)]
  roomy = clutch_on(mat(), eggs: eggs).berth_for(0) else panic("there's a floor")
  expect radius_of(roomy) < 4.0 and eggs.all(egg => radius_of(middle_of(egg) - roomy) >= 4.0)

  holed = mat().filter(stem => stem.middle().x < 3.5)
  expect clutch_on(holed, eggs: eggs).berth_for(0) is some(berth) and berth.x < 0.1
  ring = mat().filter(stem => stem.middle().x.abs() > 2.5)
  expect clutch_on(ring, eggs: eggs).berth_for(0) is none
}

test "an egg is lifted 2 cm clear of the highest stem on its way, and of no other" {
  var stems = mat()
  for edit node in stems[30].nodes { node.at.z += 9.0 }
  expect clutch_on(stems).clear_height(point(18.0, 0.0, level), origin) == 9.0 + 0.5 + 2.0 + 2.0
  expect clutch_on(stems).clear_height(point(-18.0, 0.0, level), origin) == 0.5 + 2.0 + 2.0
}
