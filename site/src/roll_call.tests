import ./census { Place }
import ./space { Point, point }
import ./survey
import ./water { Water }

// A straight stem, 1 cm thick and 8 long, that lies along the y axis. The lake is 42 cm deep.
fn stem_at(x: F64, z: F64, soak: F64 = 0.0, tilt: F64 = 0.0) -> Rod {
  nodes = [-1.0, 0.0, 1.0].map(along => point(x, 4.0 * along, z + tilt * along))
  Rod { ..Rod.through(:stem(0.0, 1.3), nodes, 0.5), soak }
}

// The first few stems are as given. The rest lie apart on the bed, and `others` come after them.
fn heap_of(first: [Rod], others: [Rod] = []) -> Heap {
  stems = List.filled_by(stem_count, id => first.get(id) else stem_at(200.0 + 3.0 * F64(id), 0.5))
  var heap = Heap { rods: stems + others }
  heap.feel(Water {})
  heap.find_contacts(none)
  heap
}

fn places_of(first: [Rod], others: [Rod] = [], in_hand: StemId? = none) -> List<Place> {
  copy take_census(heap_of(first, others: others), in_hand, none).places[..first.size]
}

test "a stem that touches nothing is adrift and is no heart, whether it floats or falls" {
  lone = take_census(heap_of([stem_at(0.0, each(42.0, 62.0))]), none, none)
  expect lone.tally() == census.Tally { nest: 0, adrift: 1, sunk: 169, carried: 0 }
  expect lone.nest is none and lone.chain_from(0).is_empty()
}

test "a lone stem where the rim should be leaves every part a gap" {
  heap = heap_of([stem_at(21.0, 42.0)])
  lone = take_census(heap, none, none)
  expect lone.places[0] == :adrift
  rim = survey.measure(heap.rods, lone.places, [], none, 42.0)
  expect rim.parts.all(part => part.height == survey.gap_height)
}

test "a pair with one stem inside the reeds is the nest, and a lone stem in the middle isn't" {
  stems = [0.0, 31.5, 32.5].map(x => stem_at(x, 42.0))
  expect places_of(stems) == [:adrift, :nest, :nest]
  expect take_census(heap_of(stems), none, none).nest?.heart == 1
}

test "a nest of two lasts while one is tugged, and is gone once they part" {
  expect places_of([stem_at(0.0, 42.0), stem_at(1.0, 42.0)], in_hand: 1) == [:nest, :nest]
  expect places_of([stem_at(0.0, 42.0), stem_at(5.0, 42.0)], in_hand: 1) == [:adrift, :carried]
}

test "two stems are in contact within a millimeter, and no further" {
  expect places_of([stem_at(0.0, 42.0), stem_at(1.09, 42.0)]) == [:nest, :nest]
  expect places_of([stem_at(0.0, 42.0), stem_at(1.11, 42.0)]) == [:adrift, :adrift]
}

test "a stem passes a chain on, and a reed or an egg doesn't" {
  (left, between, right) = (stem_at(0.0, 42.0), stem_at(1.0, 42.0), stem_at(2.0, 42.0))
  expect places_of([left, right, between]) == [:nest, :nest, :nest]
  kind = each(rod.Kind.egg, :reed(space.origin, space.up(13.0)))
  expect places_of([left, right], others: [Rod { ..between, kind }]) == [:adrift, :adrift]
}

test "a pair is a nest only if one's middle floats inside the reeds, and that one isn't held" {
  across_the_ring = [stem_at(31.9, 42.0), stem_at(32.9, 42.0)]
  expect places_of(across_the_ring) == [:nest, :nest]
  expect places_of([stem_at(32.1, 42.0), stem_at(33.1, 42.0)]) == [:adrift, :adrift]
  expect places_of(across_the_ring, in_hand: 0) == [:carried, :adrift]
  expect places_of([stem_at(0.0, 42.0)], in_hand: 0) == [:carried]
}

test "a stem is sunk if it's wholly under water, and either heavy or touching the bed" {
  // It's as heavy as water when it's 69% soaked.
  expect places_of([stem_at(50.0, 20.0, soak: 0.7), stem_at(60.0, 20.0, soak: 0.68)])
    == [:sunk, :adrift]
  expect places_of([stem_at(50.0, 3.5, tilt: 3.0), stem_at(60.0, 3.7, tilt: 3.0)])
    == [:sunk, :adrift]

  // One end of each of these is out of the water.
  expect places_of([stem_at(50.0, 39.0, soak: 1.0, tilt: 3.0)]) == [:adrift]
  expect places_of([stem_at(50.0, 22.0, soak: 1.0, tilt: 21.5)]) == [:adrift]
}
