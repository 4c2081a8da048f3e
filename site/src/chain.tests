fn touching(pairs: [(StemId, StemId)]) -> List<Touch> { pairs.map(((a, b)) => Touch { a, b }) }

test "a chain runs through contacts in either direction, in whatever order they're listed" {
  group = Group(4, touching([(9, 7), (2, 7), (4, 2), (5, 6)]))
  expect group.chain_from(9) == [9, 7, 2, 4]
  expect group.chain_from(4) == [4]
}

test "stems that only touch each other are outsiders" {
  group = Group(4, touching([(4, 2), (5, 6), (6, 8), (8, 5)]))
  expect group.has(2) and not group.has(5) and not group.has(0)
  expect group.chain_from(8).is_empty()
}

test "the chain takes the short way round a loop" {
  group = Group(0, touching([(0, 1), (1, 2), (2, 3), (3, 4), (4, 0)]))
  expect group.chain_from(3) == [3, 4, 0]
}

test "a chain can be as long as there are stems" {
  var touches = List<Touch>()
  for stem in reverse 1..stem_count { touches.push(Touch { a: stem, b: stem - 1 }) }
  expect Group(0, touches).chain_from(stem_count - 1).size == stem_count
}
