// What a press on the picture takes hold of, and what dragging it then asks of the hand.
import ./camera { Lens, Pixel }
import ./chain { StemId }
import ./hand { Grip, Intent }
import ./scene { Scene }
import ./space { Point, around, radius_of, up }
import ./water
import ./weave { egg_radius, mooring_radius }

pub table Tool | label: Str      | hint: Str {
  pull         | "Pull a stem"   | "Drag a stem out of the nest. Drag the water to look around."
  press        | "Press the rim" | "Hold the rim down to press it under. Drag the water to look around."
}

pub type Gesture =
  // A stem is dragged across the picture, at the same distance from the eye as `beside`.
  | pulling(grip: Grip, beside: Point)
  | pressing(Aim)

// How a press finds its place on the lake from the pointer's place on the picture.
pub type Aim =
  // It began on a stem of the nest, and came to `spot` when the pointer came to `pixel`. The spot's
  // height is above the lake.
  | on_stem(spot: Point, pixel: Pixel)
  // It began anywhere else, so it goes wherever the pointer's line of sight meets `rim_height`.
  | at_rim_height

const rim_height = 7.0

// A stem that's lifted this far above the lake clears the nest and the eggs.
const clear_height = 20.0

// `slack` is how many pixels the press may miss a stem by.
pub fn begin(tool: Tool, scene: Scene, lens: Lens, pixel: Pixel, slack: F64) -> Gesture? {
  match tool {
    :pull => {
      grip = try pick(scene, lens, pixel, slack)
      if scene.errand.carried_stem() == grip.stem { return none }
      :pulling(grip, scene.place_of(grip))
    }
    :press => {
      pointed_at = pick(scene, lens, pixel, slack, skips_hidden: true)
      if pointed_at is some(grip) and scene.stems[grip.stem].place == :nest {
        return :pressing(:on_stem(scene.place_of(grip) - up(scene.water.level), pixel))
      }

      place = try lens.at_height(pixel, scene.water.level + rim_height)
      if radius_of(place) < mooring_radius + 12.0 { :pressing(:at_rim_height) } else { none }
    }
  }
}

// The topmost stem that's drawn at this pixel, or else the nearest one that's within `slack`.
pub fn pick(
  scene: Scene,
  lens: Lens,
  pixel: Pixel,
  slack: F64,
  skips_hidden: Bool = false,
) -> Grip? {
  var best: Grip? = none, best_rank = (slack, 0.0)
  for id, stem in scene.stems {
    for segment in 0..stem.points.size - 1 {
      (from, to) = (stem.points[segment], stem.points[segment + 1])
      start = lens.project(from)
      (share, distance) = nearest_on_line(start, lens.project(to), pixel)
      rank = (max(distance - stem.radius * start.scale, 0.0), -from.mix(to, share).z)
      if rank < best_rank and not (skips_hidden and is_hidden(scene, lens, from.mix(to, share))) {
        (best, best_rank) = (Grip { stem: StemId(id), segment, share }, rank)
      }
    }
  }

  best
}

// Her trunk or an egg is in front of it. Each is taken as a rod with round ends that fits inside
// it.
fn is_hidden(scene: Scene, lens: Lens, place: Point) -> Bool {
  (middle, spine) = (scene.body.trunk().0, around(scene.body.heading, 8.0))
  is_behind(lens, place, (middle - spine, middle + spine), 6.0)
    or scene.eggs.any(egg => egg.life != :hatched and is_behind(lens, place, egg.ends, egg_radius))
}

fn is_behind(lens: Lens, place: Point, ends: (Point, Point), radius: F64) -> Bool {
  (sight, along) = space.closest_shares(lens.eye, place, ends.0, ends.1)
  (lens.eye.mix(place, sight) - ends.0.mix(ends.1, along)).length() < radius
}

// How far along a line it comes nearest to a pixel, and how near that is.
fn nearest_on_line(from: Pixel, to: Pixel, pixel: Pixel) -> (F64, F64) {
  (run, drop, x, y) = (to.x - from.x, to.y - from.y, pixel.x - from.x, pixel.y - from.y)
  share = ((x * run + y * drop) / (run * run + drop * drop + 1e-9)).clamp(0.0, 1.0)
  (share, (x - run * share).hypot(y - drop * share))
}

// What the hand should do, now that the pointer is at `pixel`.
pub fn Gesture.intent(edit self, lens: Lens, pixel: Pixel, level: F64) -> Intent {
  match self {
    :pulling(grip, beside) => {
      toward = lens.unproject(pixel, beside)

      // A stem that's held high swings in over the middle, so that it can be dropped on the nest.
      if toward.z > level + clear_height {
        self = :pulling(grip, toward - lens.near * (0.06 * toward.dot(lens.near)))
      }

      :pull(grip, toward)
    }
    :pressing(last) => {
      var aim = last
      over = aim.follow(lens, pixel, level) else return :rest
      self = :pressing(aim)
      :press(space.limited(space.at_height(over, 0.0), aim.furthest_radius()))
    }
  }
}

// The place that's aimed at, now that the pointer is at `pixel`. There's none above the horizon.
fn Aim.follow(edit self, lens: Lens, pixel: Pixel, level: F64) -> Point? {
  :on_stem(spot, last) = self else return lens.at_height(pixel, level + rim_height)
  if pixel == last { return spot }

  // It goes by how far the pointer has moved, since the lake or the view may have moved too.
  seen = lens.project(spot + up(level))
  moved = Pixel { x: seen.x + pixel.x - last.x, y: seen.y + pixel.y - last.y }
  over = (try lens.at_height(moved, level + spot.z)) - up(level)
  self = :on_stem(over, pixel)
  over
}

// Near the horizon a pixel is meters away, so a press stops where the current keeps whatever
// floats. But a stem of the nest can lie further out than that, as far as the bank, and a press
// that began on one has to come down on it.
fn Aim.furthest_radius(self) -> F64 {
  match self {
    :at_rim_height => water.pool_radius
    :on_stem(_, _) => water.bank_radius
  }
}
