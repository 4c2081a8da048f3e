import math { tau }
import random { Rng }

import ./rim_model { expect_real_heights }
import ./space { point }

// A short stem that crosses the y axis, which runs through parts 4 and 12.
fn crossing(y: F64, z: F64) -> Rod {
  Rod.through(:stem(0.0, 0.5), [point(-2.0, y, z), point(2.0, y, z)], 0.5)
}

test "a part is as high as the top of its highest stem, above the lake" {
  stems = [crossing(20.0, 44.0), crossing(24.0, 47.2), crossing(-20.0, 37.2)]
  heights = measure(stems, [:nest, :nest, :nest], [], none, 40.0).parts.map(part => part.height)
  expect heights[4] == 75 and heights[12] == -25
  expect heights.count(height => height == gap_height) == 14
}

test "the cup, the outskirts and stems that aren't in the nest are no part of the rim" {
  stems = [crossing(10.0, 50.0), crossing(33.0, 50.0), crossing(20.0, 50.0), crossing(20.0, 43.0)]
  expect measure(
    stems,
    [:nest, :nest, each(:adrift, :carried), :nest],
    [],
    none,
    40.0,
  ).parts[4].height == 35
}

test "a reed blocks the part that it stands in, and a hand blocks those around it" {
  reeds = [point(0.0, 23.0, 40.0), point(-31.0, 0.0, 40.0)]
  parts = measure([], [], reeds, point(25.0, 0.0, 45.0), 40.0).parts
  ids = List.filled_by(part_count, id => id)
  expect ids.filter(id => parts[id].access == :behind_reed) == [4]
  expect ids.filter(id => parts[id].access == :near_hand) == [0, 1, 2, 14, 15]
}

// The heights of the parts that aren't gaps, when the only stem is one straight piece.
fn parts_of(start: Point, end: Point, place: Place = :nest) -> List<(Int, Int)> {
  piece = Rod.through(:stem(0.0, 0.5), [start + space.up(42.0), end + space.up(42.0)], 0.5)
  parts = measure([piece], [place], [], none, 42.0).parts
  heights = List.filled_by(part_count, id => (id, parts[id].height))
  heights.filter(((_, height)) => height != gap_height)
}

test "a sloping stem counts up to its higher end, above the lake or under it" {
  expect parts_of(point(20.0, 0.0, 2.0), point(26.0, 0.0, 7.2)) == [(0, 75)]
  expect parts_of(point(20.0, 0.0, -8.0), point(26.0, 0.0, -2.8)) == [(0, -25)]
}

test "a stem counts if only its tip is in the band" {
  expect parts_of(point(27.0, 0.0, 9.2), point(35.0, 0.0, 9.2)) == [(0, 95)]
}

test "a stem that climbs out of the band counts up to the edge" {
  expect parts_of(point(26.0, 0.0, 4.2), point(32.0, 0.0, 10.2)) == [(0, 65)]
}

test "a stem that lies in two parts counts in each, as far as it's there" {
  expect parts_of(point(20.0, -3.0, 1.2), point(20.0, 5.0, 9.2)) == [(0, 85), (1, 95)]
}

test "a stem counts if only its middle is in the band" {
  expect parts_of(point(27.95, -4.0, 6.2), point(27.95, 4.0, 6.2)) == [(0, 65)]
}

test "a stem that's adrift, sunk or carried leaves every part a gap" {
  place = each(Place.adrift, :sunk, :carried)
  expect parts_of(point(20.0, 0.0, 2.0), point(26.0, 0.0, 7.2), place: place) == []
}

test "a height is rounded down, however near it is to the next half centimeter" {
  expect parts_of(point(20.0, 0.0, 6.99), point(26.0, 0.0, 6.99)) == [(0, 70)]
  expect parts_of(point(20.0, 0.0, 7.0), point(26.0, 0.0, 7.0)) == [(0, 75)]
  expect parts_of(point(20.0, 0.0, -0.51), point(26.0, 0.0, -0.51)) == [(0, -5)]
}

fn between(edit rng: Rng, low: F64, high: F64) -> F64 { space.mix(low, high, rng.float()) }

// Some pieces are tiny, some upright, and some long enough to cross the cup.
fn any_run(edit rng: Rng) -> Point {
  across = [0.0, 1e-4, 1.0, 9.0, 60.0][rng.below(5)] * rng.float()
  around(between(edit rng, 0.0, tau), across, between(edit rng, -8.0, 8.0))
}

fn any_stem(edit rng: Rng, level: F64) -> Rod {
  height = level + between(edit rng, -5.0, 20.0)
  var nodes: List<Point> = [
    around(between(edit rng, 0.0, tau), between(edit rng, 0.0, 40.0), height),
  ]
  for i in 0..3 { nodes.push(nodes[i] + any_run(edit rng)) }
  Rod.through(:stem(0.0, 0.5), nodes, between(edit rng, 0.4, 0.7))
}

test "however the stems lie, each part is as high as the nest's stems reach in it" (seed: Int) {
  var rng = random.new(seed)
  for count in 0..6 {
    level = between(edit rng, 30.0, 80.0)
    var stems = List<Rod>(), places = List<Place>()
    for _ in 0..count {
      stems.push(any_stem(edit rng, level))
      places.push(if rng.chance(0.7) { :nest } else { Place.all[rng.below(4)] })
    }

    expect_real_heights(measure(stems, places, [], none, level), stems, places, level)
  }
}

// A number that's often barely inside its range, at one end or the other.
fn near_an_end(edit rng: Rng, low: F64, high: F64) -> F64 {
  inset = [1e-7, 1e-3, rng.float()][rng.below(3)]
  space.mix(low, high, if rng.chance(0.5) { inset } else { 1.0 - inset })
}

// The slow model would step over the shortest of these.
test "a stem counts in a part that it enters, however briefly" (seed: Int, part: PartId) {
  var rng = random.new(seed)
  for _ in 0..50 {
    degrees = 22.5 * F64(part) + near_an_end(edit rng, -11.25, 11.25)
    inside = around(degrees.to_radians(), near_an_end(edit rng, 16.0, 28.0), 7.1)
    run = any_run(edit rng)
    share = near_an_end(edit rng, 0.0, 1.0)
    found = parts_of(inside - run * share, inside + run * (1.0 - share))
    expect found.any(((id, height)) => id == part and height >= 75)
  }
}

test "a stem that only touches an edge of the band counts, and one that stops short doesn't" {
  (edge, away) = each((16.0, -1.0), (28.0, 1.0))
  for tenths in 1..90 {
    far = point(edge + away * F64(tenths) / 10.0, 0.0, 9.2)
    expect parts_of(far, point(edge, 0.0, 3.2)) == [(0, 35)]
    expect parts_of(far, point(edge + away * 1e-6, 0.0, 3.2)) == []
  }
}
