import ./census { Place }
import ./space { Point, point }
import ./water { Water }

// A straight stem, 1 cm thick and 8 long, that lies along the y axis. The lake is 42 cm deep.
fn stem_at(x: F64, z: F64, soak: F64 = 0.0, tilt: F64 = 0.0) -> Rod {
  nodes = [-1.0, 0.0, 1.0].map(along => point(x, 4.0 * along, z + tilt * along))
  Rod { ..Rod.through(:stem(0.0, 1.3), nodes, 0.5), soak }
}

// The places of the first few stems. The rest lie apart on the bed, and `others` come after them.
fn places_of(first: [Rod], others: [Rod] = [], in_hand: StemId? = none) -> List<Place> {
  stems = List.filled_by(stem_count, id => first.get(id) else stem_at(200.0 + 3.0 * F64(id), 0.5))
  var heap = Heap { rods: stems + others }
  heap.feel(Water {})
  heap.find_contacts(none)
  copy take_census(heap, in_hand, none).places[..first.size]
}

test "two stems are in contact within a millimeter, and no further" {
  expect places_of([stem_at(0.0, 42.0), stem_at(1.09, 42.0)]) == [:nest, :nest]
  expect places_of([stem_at(0.0, 42.0), stem_at(1.11, 42.0)]) == [:nest, :adrift]
}

test "a stem passes a chain on, and a reed or an egg doesn't" {
  (left, between, right) = (stem_at(0.0, 42.0), stem_at(1.0, 42.0), stem_at(2.0, 42.0))
  expect places_of([left, right, between]) == [:nest, :nest, :nest]
  kind = each(rod.Kind.egg, :reed(space.origin, space.up(13.0)))
  expect places_of([left, right], others: [Rod { ..between, kind }]) == [:nest, :adrift]
}

test "a lone stem is a nest only if its middle floats inside the reeds, and it isn't held" {
  expect places_of([stem_at(31.9, 42.0)]) == [:nest]
  expect places_of([stem_at(32.1, 42.0)]) == [:adrift]
  expect places_of([stem_at(0.0, 42.0)], in_hand: 0) == [:carried]
}

test "a stem is sunk if it's wholly under water, and either heavy or touching the bed" {
  // It's as heavy as water when it's 69% soaked.
  expect places_of([stem_at(50.0, 20.0, soak: 0.7), stem_at(60.0, 20.0, soak: 0.68)])
    == [:sunk, :adrift]
  expect places_of([stem_at(50.0, 3.5, tilt: 3.0), stem_at(60.0, 3.7, tilt: 3.0)])
    == [:sunk, :adrift]

  // One end of each of these is out of the water.
  expect places_of([stem_at(50.0, 39.0, soak: 1.0, tilt: 3.0)]) == [:adrift]
  expect places_of([stem_at(50.0, 22.0, soak: 1.0, tilt: 21.5)]) == [:adrift]
}
