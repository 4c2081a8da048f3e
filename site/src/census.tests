// The first few stems are as given, and the rest lie on the lake's bed.
fn census_of(first: [Situation], pairs: [(StemId, StemId)]) -> Census {
  situations = List.filled_by(stem_count, stem => first.get(stem) else :foundered)
  Census(situations, pairs.map(((a, b)) => Touch { a, b }))
}

test "each stem is counted in one place" {
  census = census_of([:moored, :moored, :afloat, :afloat, :moored, :held], [(0, 1), (1, 2)])
  expect census.places[..7] == [:nest, :nest, :nest, :adrift, :adrift, :carried, :sunk]
  expect census.tally() == Tally { nest: 3, adrift: 2, sunk: stem_count - 6, carried: 1 }
}

test "a stem that's being tugged is in the nest until its last contact goes" {
  expect census_of([:moored, :held], [(0, 1)]).places[1] == :nest
  expect census_of([:moored, :held], []).places[1] == :carried
}

test "breaking one contact sets adrift all that hung on it" {
  first: List<Situation> = [:moored, :moored, :afloat, :afloat]
  expect census_of(first, [(0, 1), (1, 2), (2, 3)]).chain_from(3) == [3, 2, 1, 0]
  expect census_of(first, [(0, 1), (2, 3)]).places[..4] == [:nest, :nest, :adrift, :adrift]
}

test "a larger raft outside the moorings isn't the nest, and nor is a heap on the bed" {
  census = census_of(
    [:afloat, :afloat, :afloat, :moored, :afloat],
    [(0, 1), (1, 2), (3, 4), (7, 8), (8, 9)],
  )
  expect census.tally().nest == 2 and census.places[3..5] == [:nest, :nest]
}

test "the nest is the group with the most moored stems, and not the first or the longest" {
  first: List<Situation> = [:moored, :afloat, :afloat, :afloat, :moored, :moored]
  census = census_of(first, [(0, 1), (1, 2), (2, 3), (5, 4)])
  expect census.places[..6] == [:adrift, :adrift, :adrift, :adrift, :nest, :nest]
  expect census.chain_from(5) == [5, 4]
}

test "there's no nest once nothing floats among the moorings" {
  census = census_of([:afloat, :afloat], [(0, 1)])
  expect census.tally().nest == 0 and census.chain_from(0).is_empty()
}

type Few = Int where 0 <= it < 10

test "the nest is the first of the groups of two or more that have the most moored stems" (
  first: [Situation; 10],
  pairs: List<(Few, Few)>,
) {
  // The slow way to find groups is to rename one after the other at each contact.
  var names = List.filled_by(10, stem => stem)
  for (a, b) in pairs {
    (gone, kept) = (names[a], names[b])
    names = names.map(name => if name == gone { kept } else { name })
  }

  moored = List.filled_by(10, stem => stem).filter(stem => first[stem] == :moored)
  var heart: Int? = none, most = 0
  for stem in moored {
    count = moored.count(other => names[other] == names[stem])
    if names.count(name => name == names[stem]) >= 2 and count > most {
      (heart, most) = (stem, count)
    }
  }

  census = census_of(first, pairs.map(((a, b)) => (StemId(a), StemId(b))))
  expect census.nest.map(group => Int(group.heart)) == heart
  for stem in 0..10 {
    expect (census.places[stem] == :nest) == (heart is some(id) and names[id] == names[stem])
  }
}
