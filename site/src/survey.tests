import ./space { point }

// A short stem that crosses the y axis, which runs through parts 4 and 12.
fn crossing(y: F64, z: F64) -> Rod {
  Rod.through(:stem(0.0, 0.5), [point(-2.0, y, z), point(2.0, y, z)], 0.5)
}

test "a part is as high as the top of its highest stem, above the lake" {
  stems = [crossing(20.0, 44.0), crossing(24.0, 47.2), crossing(-20.0, 37.2)]
  heights = measure(stems, [:nest, :nest, :nest], [], none, 40.0).parts.map(part => part.height)
  expect heights[4] == 75 and heights[12] == -25
  expect heights.count(height => height == gap_height) == 14
}

test "the cup, the outskirts and stems that aren't in the nest are no part of the rim" {
  stems = [crossing(10.0, 50.0), crossing(33.0, 50.0), crossing(20.0, 50.0), crossing(20.0, 43.0)]
  expect measure(
    stems,
    [:nest, :nest, each(:adrift, :carried), :nest],
    [],
    none,
    40.0,
  ).parts[4].height == 35
}

test "a reed blocks the part that it stands in, and a hand blocks those around it" {
  reeds = [point(0.0, 23.0, 40.0), point(-31.0, 0.0, 40.0)]
  parts = measure([], [], reeds, point(25.0, 0.0, 45.0), 40.0).parts
  ids = List.filled_by(part_count, id => id)
  expect ids.filter(id => parts[id].access == :behind_reed) == [4]
  expect ids.filter(id => parts[id].access == :near_hand) == [0, 1, 2, 14, 15]
}

// The heights of the parts that aren't gaps, when the only stem is one straight piece.
fn parts_of(start: Point, end: Point, place: Place = :nest) -> List<(Int, Int)> {
  piece = Rod.through(:stem(0.0, 0.5), [start + space.up(42.0), end + space.up(42.0)], 0.5)
  parts = measure([piece], [place], [], none, 42.0).parts
  heights = List.filled_by(part_count, id => (id, parts[id].height))
  heights.filter(((_, height)) => height != gap_height)
}

test "a sloping stem counts up to its higher end, above the lake or under it" {
  expect parts_of(point(20.0, 0.0, 2.0), point(26.0, 0.0, 7.2)) == [(0, 75)]
  expect parts_of(point(20.0, 0.0, -8.0), point(26.0, 0.0, -2.8)) == [(0, -25)]
}

test "a stem counts if only its tip is in the band" {
  expect parts_of(point(27.0, 0.0, 9.2), point(35.0, 0.0, 9.2)) == [(0, 95)]
}

test "a stem that climbs out of the band counts up to the edge" {
  expect parts_of(point(26.0, 0.0, 4.2), point(32.0, 0.0, 10.2)) == [(0, 65)]
}

test "a stem that lies in two parts counts in each, as far as it's there" {
  expect parts_of(point(20.0, -3.0, 1.2), point(20.0, 5.0, 9.2)) == [(0, 85), (1, 95)]
}

test "a stem counts if only its middle is in the band" {
  expect parts_of(point(27.95, -4.0, 6.2), point(27.95, 4.0, 6.2)) == [(0, 65)]
}

test "a stem that's adrift, sunk or carried leaves every part a gap" {
  place = each(Place.adrift, :sunk, :carried)
  expect parts_of(point(20.0, 0.0, 2.0), point(26.0, 0.0, 7.2), place: place) == []
}

test "a height is rounded down, however near it is to the next half centimeter" {
  expect parts_of(point(20.0, 0.0, 6.99), point(26.0, 0.0, 6.99)) == [(0, 70)]
  expect parts_of(point(20.0, 0.0, 7.0), point(26.0, 0.0, 7.0)) == [(0, 75)]
  expect parts_of(point(20.0, 0.0, -0.51), point(26.0, 0.0, -0.51)) == [(0, -5)]
}
