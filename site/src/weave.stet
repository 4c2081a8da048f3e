// Builds the nest as it's first seen. The stems are thrown through one another, so easing them
// apart leaves them woven over and under.
import math { pi, tau }
import random { Rng }

import ./chain { stem_count }
import ./rod { Rod }
import ./space { Point, around, point, up }

pub const egg_count = 3
pub const egg_radius = 2.0

// Where each standing reed is rooted, as a bearing in degrees and a distance from the middle. Two
// come up through the rim, and the rest fence it in.
const moorings: List<(F64, F64)> = [
  (2.0, 31.0),
  (45.0, 23.0),
  (80.0, 31.0),
  (135.0, 23.0),
  (172.0, 31.0),
  (218.0, 31.0),
  (318.0, 31.0),
]

pub const reed_count = 7
pub const mooring_radius = 32.0

// Where the eggs begin among a lake's rods.
pub const first_egg = stem_count + reed_count

pub const stem_nodes = 7
const stray_count = 4
const stems_in_layer = 11
const floor_stem_count = 6 * stems_in_layer
const rim_stem_count = stem_count - floor_stem_count - stray_count

fn between(edit rng: Rng, low: F64, high: F64) -> F64 { space.mix(low, high, rng.float()) }

// The stems come first, so that a stem's id is its index. The reeds follow, and then the eggs.
pub fn nest(seed: Int, level: F64) -> List<Rod> {
  claim result.size == stem_count + reed_count + egg_count
  claim every id, rod in result { (rod.kind is :stem(_, _)) == (id < stem_count) }

  var rng = random.new(seed)
  var rods = List<Rod>()
  for i in 0..floor_stem_count { rods.push(floor_stem(edit rng, i, level)) }
  for i in 0..rim_stem_count { rods.push(rim_stem(edit rng, i, level)) }
  for i in 0..stray_count { rods.push(stray_stem(edit rng, i, level)) }
  for i in 0..reed_count {
    rods.push(reed(edit rng, moorings[i].0.to_radians(), moorings[i].1))
  }

  for i in 0..egg_count { rods.push(egg(F64(i) * tau / F64(egg_count), level)) }
  rods
}

// The floor is a mat of nearly straight stems, in layers that cross. The first are on top, and each
// layer begins in the middle, so stem 0 lies under the eggs.
fn floor_stem(edit rng: Rng, number: Int, level: F64) -> Rod {
  (layer, place) = (F64(number / stems_in_layer), number % stems_in_layer)
  bearing = layer * 1.2 + between(edit rng, -0.12, 0.12) + pi * F64(place % 2)

  // An egg works its way down through a loose floor. So the lower layers spread out only away from
  // the middle, and each starts less than a stem's width under the last, which packs them tight.
  rank = F64((place + 1) / 2)
  offset = rank * (1.9 + 0.022 * layer * rank * rank) + between(edit rng, -0.4, 0.4)
  middle = around(bearing, offset, level + 2.0 - 0.6 * layer)
  places = arc(middle, bearing, between(edit rng, 7.0, 9.0), 0.02)
  stem(edit rng, places, 0.02, 0.15 + 0.06 * layer)
}

// The rim's stems curve round the cup. Turning by the golden angle each time spreads them evenly.
fn rim_stem(edit rng: Rng, number: Int, level: F64) -> Rod {
  bearing = F64(number) * 2.4
  height = F64(number) / F64(rim_stem_count)
  radius = between(edit rng, 16.0, 29.0 - 6.0 * height)
  middle = around(bearing, radius, level - 6.0 + 11.0 * height)
  span = between(edit rng, 5.4, 7.6)
  curl = span / radius * between(edit rng, 0.2, 0.85)
  places = arc(middle, bearing + between(edit rng, -0.35, 0.35), span, curl)
  stem(edit rng, places, curl, 0.4 * (1.0 - height))
}

// A few stems begin adrift, so that the bird has work to do.
fn stray_stem(edit rng: Rng, number: Int, level: F64) -> Rod {
  bearing = F64(number) * tau / F64(stray_count) + between(edit rng, 0.5, 1.0)
  middle = around(bearing, between(edit rng, 56.0, 64.0), level)
  stem(edit rng, arc(middle, bearing + between(edit rng, -0.4, 0.4), 6.0, 0.16), 0.16, 0.1)
}

fn stem(edit rng: Rng, places: [Point], curl: F64, soak: F64) -> Rod {
  // One stem in five is rotten enough to sink.
  sodden_density = if rng.chance(0.2) {
    between(edit rng, 1.15, 1.4)
  } else {
    between(edit rng, 0.4, 0.56)
  }

  Rod { ..Rod.through(:stem(curl, sodden_density), places, between(edit rng, 0.42, 0.62)), soak }
}

// The nodes of a level stem that runs counterclockwise through `middle`, square to `bearing`.
pub fn arc(middle: Point, bearing: F64, span: F64, curl: F64) -> List<Point> {
  half = stem_nodes / 2
  var places = List.filled(stem_nodes, middle)
  for i in 1..=half {
    bend = curl * (F64(i) - 0.5)
    places[half + i] = places[half + i - 1] + around(bearing + pi / 2.0 + bend, span)
    places[half - i] = places[half - i + 1] - around(bearing + pi / 2.0 - bend, span)
  }

  places
}

fn reed(edit rng: Rng, bearing: F64, radius: F64) -> Rod {
  root = around(bearing, radius)
  rise = around(bearing + between(edit rng, -1.5, 1.5), 0.3, between(edit rng, 12.5, 14.0))
  Rod.through(:reed(root, rise), List.filled_by(10, i => root + rise * F64(i)), 0.55)
}

fn egg(bearing: F64, level: F64) -> Rod {
  Rod.through(
    :egg,
    [around(bearing, 2.6, level + 9.0), around(bearing + 0.25, 4.0, level + 9.0)],
    egg_radius,
  )
}
