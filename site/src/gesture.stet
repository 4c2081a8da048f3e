// What a press on the picture takes hold of, and what dragging it then asks of the hand.
import ./camera { Lens, Pixel }
import ./chain { StemId }
import ./hand { Grip, Intent }
import ./scene { Scene }
import ./space { Point, radius_of }
import ./water
import ./weave { mooring_radius }

pub table Tool | label: Str      | hint: Str {
  pull         | "Pull a stem"   | "Drag a stem out of the nest. Drag the water to look around."
  press        | "Press the rim" | "Hold the rim down to press it under. Drag the water to look around."
}

// A stem is dragged across the picture, at the same distance from the eye as `beside`.
pub type Gesture = pulling(grip: Grip, beside: Point) | pressing

// A press is aimed at the top of the rim, which is about this far above the lake.
const rim_height = 7.0

// A stem that's lifted this far above the lake clears the nest and the eggs.
const clear_height = 20.0

// `slack` is how many pixels the press may miss a stem by.
pub fn begin(tool: Tool, scene: Scene, lens: Lens, pixel: Pixel, slack: F64) -> Gesture? {
  match tool {
    :pull => {
      grip = try pick(scene, lens, pixel, slack)
      if scene.errand.carried_stem() == grip.stem { return none }
      :pulling(grip, scene.place_of(grip))
    }
    :press => {
      place = try lens.at_height(pixel, scene.water.level + rim_height)
      if radius_of(place) < mooring_radius + 12.0 { :pressing } else { none }
    }
  }
}

// The topmost stem that's drawn at this pixel, or else the nearest one that's within `slack`.
pub fn pick(scene: Scene, lens: Lens, pixel: Pixel, slack: F64) -> Grip? {
  var best: Grip? = none, best_rank = (slack, 0.0)
  for id, stem in scene.stems {
    for segment in 0..stem.points.size - 1 {
      (from, to) = (stem.points[segment], stem.points[segment + 1])
      start = lens.project(from)
      (share, distance) = nearest_on_line(start, lens.project(to), pixel)
      rank = (max(distance - stem.radius * start.scale, 0.0), -from.mix(to, share).z)
      if rank < best_rank {
        (best, best_rank) = (Grip { stem: StemId(id), segment, share }, rank)
      }
    }
  }

  best
}

// How far along a line it comes nearest to a pixel, and how near that is.
fn nearest_on_line(from: Pixel, to: Pixel, pixel: Pixel) -> (F64, F64) {
  (run, drop, x, y) = (to.x - from.x, to.y - from.y, pixel.x - from.x, pixel.y - from.y)
  share = ((x * run + y * drop) / (run * run + drop * drop + 1e-9)).clamp(0.0, 1.0)
  (share, (x - run * share).hypot(y - drop * share))
}

// What the hand should do, now that the pointer is at `pixel`.
pub fn Gesture.intent(edit self, lens: Lens, pixel: Pixel, level: F64) -> Intent {
  match self {
    :pulling(grip, beside) => {
      toward = lens.unproject(pixel, beside)

      // A stem that's held high swings in over the middle, so that it can be dropped on the nest.
      if toward.z > level + clear_height {
        self = :pulling(grip, toward - lens.near * (0.06 * toward.dot(lens.near)))
      }

      :pull(grip, toward)
    }
    :pressing => {
      over = lens.at_height(pixel, level + rim_height) else return :rest
      :press(space.limited(space.at_height(over, 0.0), water.pool_radius))
    }
  }
}
