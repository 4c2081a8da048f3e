// The eggs as the bird judges them: which have strayed, and where one could safely be set down.
import math { tau }

import ./census { Place }
import ./chain { stem_count }
import ./egg { Wetness }
import ./rod { Rod }
import ./space { Point, around, at_height, origin, radius_of }
import ./water { Water }
import ./weave { egg_count, egg_radius, first_egg, mooring_radius }

pub type EggId = Int where 0 <= it < egg_count

pub const egg_ids = List.filled_by(egg_count, id => EggId(id))

const astray_radius = 8.0
const deepest_rescue = 4.0
const lost_depth = 20.0

// A berth is a place in the cup for an egg. It's this far from the middle, which leaves room for
// three.
const berth_radius = 3.0

// An egg rolls, and can part a thin floor. So it needs this many stems under it, and all round it.
const thinnest_floor = 3
const footprint: List<Point> = [origin] + List.filled_by(6, i => around(F64(i) * tau / 6.0, 3.0))

// The eggs, and what they lie on.
pub data Clutch { eggs: [Rod], stems: [Rod], places: [Place], level: F64 }

// `rods` are all of a lake's.
pub fn Clutch.of(rods: [Rod], places: [Place], level: F64) -> Clutch {
  Clutch { eggs: rods[first_egg..], stems: rods[..stem_count], places, level }
}

// An egg has just two nodes, one at each end. Its middle is halfway between them, and is what all
// the rules go by.
pub fn middle_of(egg: Rod) -> Point { egg.along(0, 0.5) }

// This is always the same end. Her nudge goes by it.
pub fn end_of(egg: Rod) -> Point { egg.nodes[1].at }

pub fn top_of(egg: Rod) -> Point { middle_of(egg) + space.up(egg_radius) }

pub fn berth_at(bearing: F64) -> Point { around(bearing, berth_radius) }

// An egg is awash once its middle is under water, and lost once it's below the raft.
pub fn wetness_of(egg: Rod, water: Water) -> Wetness {
  spec place = egg.along(0, 0.5)
  claim (result == :lost) == (place.z < water.height_at(place) - 20.0)
  claim if result != :lost { (result == :awash) == (place.z < water.height_at(place)) }

  middle = middle_of(egg)
  surface = water.height_at(middle)
  if middle.z < surface - lost_depth { return :lost }
  if middle.z < surface { :awash } else { :dry }
}

// It has hatched, or it's past saving.
pub fn Clutch.is_gone(self, egg: EggId) -> Bool {
  if @eggs[egg].kind is :hatched { return true }
  middle = middle_of(@eggs[egg])
  radius_of(middle) > mooring_radius or middle.z < @level - deepest_rescue
}

pub fn is_astray(egg: Rod) -> Bool {
  claim result == (radius_of(egg.along(0, 0.5)) >= 8.0)

  radius_of(middle_of(egg)) >= astray_radius
}

pub fn Clutch.needs_rescue(self, egg: EggId) -> Bool { is_astray(@eggs[egg]) and not @is_gone(egg) }

// It lies in the middle of the nest, where she can sit on it.
pub fn Clutch.is_in_cup(self, egg: EggId) -> Bool {
  not is_astray(@eggs[egg]) and not @is_gone(egg)
}

pub fn Clutch.has_egg_in_cup(self) -> Bool { egg_ids.any(egg => @is_in_cup(egg)) }

// An egg that was set here would neither fall through nor lie too deep to be saved.
pub fn Clutch.has_floor(self, place: Point) -> Bool {
  footprint.all(aside => {
    tops = @tops_at(place + aside)
    tops.size >= thinnest_floor and tops.any(top => top > -deepest_rescue)
  })
}

// How high above the lake an egg has to be, to pass over all the stems between two places.
pub fn Clutch.clear_height(self, from: Point, to: Point) -> F64 {
  var height = from.z - @level
  for i in 0..=10 {
    for top in @tops_at(from.mix(to, F64(i) / 10.0)) { height = max(height, top + egg_radius) }
  }

  height + 2.0
}

// The top of the nest at a place, leaving out whatever is over `highest`. It's 0 if there's none.
pub fn Clutch.footing_at(self, place: Point, highest: F64) -> F64 {
  @tops_at(place).map(top => @level + top).filter(top => top <= highest).max() else 0.0
}

// The height above the lake of each nest stem that an egg would meet, if it fell straight through
// the heap at a place.
fn Clutch.tops_at(self, place: Point) -> List<F64> {
  (top, bottom) = (at_height(place, @level + 20.0), at_height(place, @level - 10.0))
  var tops = List<F64>()
  for id, stem in @stems {
    if @places[id] != :nest { continue }
    for i in 0..stem.nodes.size - 1 {
      if radius_of(stem.nodes[i].at - place) > stem.span + egg_radius { continue }
      (share, fall) = space.closest_shares(stem.nodes[i].at, stem.nodes[i + 1].at, top, bottom)
      nearest = stem.along(i, share)
      if (nearest - top.mix(bottom, fall)).length() < egg_radius {
        tops.push(nearest.z + stem.radius - @level)
        break
      }
    }
  }

  tops
}

// Of the berths that have a floor, the one with the most room beside the others.
pub fn Clutch.berth_for(self, egg: EggId) -> Point? {
  claim if result is some(berth) { @has_floor(berth) }

  berths = List.filled_by(8, i => berth_at(F64(i) * tau / 8.0))
  berths.sorted_by(berth => @awkwardness(egg, berth)).first_where(berth => @has_floor(berth))
}

// How far an egg would overlap the others at a place. The way there counts for a little too.
fn Clutch.awkwardness(self, egg: EggId, place: Point) -> F64 {
  var total = 0.0
  for id, other in @eggs {
    if other.kind is :hatched { continue }
    distance = radius_of(middle_of(other) - place)
    total += if id == egg { 0.1 * distance } else { max(2.0 * egg_radius - distance, 0.0) }
  }

  total
}
