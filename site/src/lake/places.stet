// What the census means for a whole lake.
part of lake

// In any lake, a stem is in the nest just when a chain of contacts joins it to the heart.
pub proof fn nest_is_joined_by_contacts(lake: Lake, stem: StemId) {
  claim if lake.census.places[stem] == :nest and lake.census.chain_from(stem) returns chain {
    chain.first() == stem
      and floats_inside_reeds(lake.heap.rods[chain[chain.size - 1]])
      and every i in 1..chain.size { are_in_contact(lake.heap, chain[i - 1], chain[i]) }
  }

  // Each touches another stem of the nest, even the heart, whose own chain has no contacts in it.
  claim if lake.census.places[stem] == :nest {
    any other: StemId {
      other != stem
        and lake.census.places[other] == :nest
        and are_in_contact(lake.heap, stem, other)
    }
  }

  claim every other: StemId {
    if are_in_contact(lake.heap, stem, other) {
      (lake.census.places[stem] == :nest) == (lake.census.places[other] == :nest)
    }
  }
}

pub fn Lake.touching_places(self) -> List<Point> {
  touching = @heap.contacts.filter(found => touch_of(found) is not none)
  touching.map(found => {
    stem = @heap.rods[found.a.rod]
    stem.along(found.a.segment, found.a.share) - found.normal * stem.radius
  })
}
