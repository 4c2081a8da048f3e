// The rings that spread where something breaks the surface. They're only painted, and move nothing.
import ./scene { Scene }
import ./space { Point, radius_of }
import ./weave { mooring_radius }

pub const ripple_seconds = 1.8

// `size` is how far it spreads before it fades.
pub data Ripple { place: Point, born: F64, size: F64 }

// Forgets the rings that have faded, and adds those that began between two scenes.
pub fn follow(edit ripples: List<Ripple>, before: Scene, after: Scene) {
  now = after.water.time

  // Time only goes back when a new nest begins, and the two scenes are then of different lakes.
  if now < before.water.time {
    ripples.clear()
    return
  }

  ripples.retain(ripple => now - ripple.born < ripple_seconds)
  for id, stem in after.stems {
    for i in 0..stem.points.size by 3 {
      (from, to) = (before.stems[id].points[i], stem.points[i])
      if radius_of(to) > mooring_radius and has_splashed(from, to, before, after) {
        ripples.push(Ripple { place: to, born: now, size: 12.0 })
      }
    }
  }

  if has_ticked(before, after, 0.25) and (after.body.at.z - after.water.level + 6.0).abs() < 6.0 {
    ripples.push(Ripple { place: after.body.at, born: now, size: 26.0 })
  }

  if has_ticked(before, after, 0.45)
      and after.hand is :pressing(at, _)
      and at.z < after.water.level {
    ripples.push(Ripple { place: at, born: now, size: 34.0 })
  }
}

// A floating stem is always crossing the surface a little, so a splash has to be a quick crossing.
fn has_splashed(from: Point, to: Point, before: Scene, after: Scene) -> Bool {
  if (to.z - from.z).abs() <= 30.0 * (after.water.time - before.water.time) { return false }
  (from.z > before.water.height_at(from) + 0.5) != (to.z > after.water.height_at(to) + 0.5)
}

fn has_ticked(before: Scene, after: Scene, period: F64) -> Bool {
  (before.water.time / period).floor() != (after.water.time / period).floor()
}
