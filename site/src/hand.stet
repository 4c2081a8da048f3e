// The watcher's hand, which pulls on a stem or presses on the heap with a limited strength.
import ./chain { StemId }
import ./rod { Rod, gravity }
import ./space { Point, at_height, limited }
import ./water { Water, pool_radius }
import ./weight

// A place on a stem, which is `share` of the way along one of its segments.
pub data Grip { stem: StemId, segment: Int, share: F64 }

// What the watcher is asking the hand to do.
pub type Intent = rest | pull(grip: Grip, toward: Point) | press(over: Point)

// What it's really doing. It follows the intent at a hand's pace, and takes a moment to lean in.
pub type Hand = away | pulling(grip: Grip, at: Point) | pressing(at: Point, effort: F64)

const pace = 160.0
const pull_spring = 2600.0
const pull_damping = 45.0
const hardest_pull = 150.0 * gravity
const hardest_press = 440.0 * gravity
const deepest_press = 16.0
const leaning_seconds = 0.9

pub fn Hand.place(self) -> Point? {
  match self {
    :away => none
    :pulling(_, at) | :pressing(at, _) => at
  }
}

pub fn Hand.held_stem(self) -> StemId? {
  if self is :pulling(grip, _) { grip.stem } else { none }
}

// Does one step's work, by loading the stems' nodes. Returns the hand as it then is.
pub fn Hand.after(
  self,
  intent: Intent,
  edit stems: [Rod],
  in_bill: StemId?,
  water: Water,
  seconds: F64,
) -> Hand {
  claim if intent is :pull(grip, _) {
    result.held_stem() == grip.stem
  } else {
    result.held_stem() is none
  }

  match intent {
    :rest => :away
    :pull(grip, toward) => {
      held = stems[grip.stem].along(grip.segment, grip.share)
      from = if self is :pulling(last, at) and last == grip { at } else { held }
      to = from + limited(within_reach(toward) - from, pace * seconds)
      tug(edit stems[grip.stem], grip, to - held, water.time)
      :pulling(grip, to)
    }
    :press(over) => {
      effort = min(
        (if self is :pressing(_, so_far) { so_far } else { 0.0 }) + seconds / leaning_seconds,
        1.0,
      )
      height = weight.bear_down(
        edit stems,
        over,
        hardest_press * effort,
        water.level - deepest_press,
        held: [in_bill],
      )
      :pressing(at_height(over, height), effort)
    }
  }
}

fn within_reach(place: Point) -> Point {
  at_height(limited(at_height(place, 0.0), pool_radius + 15.0), place.z.clamp(1.0, 140.0))
}

// A stem that won't come is waggled, which works it loose as it would in a real hand.
fn tug(edit stem: Rod, grip: Grip, stretch: Point, time: F64) {
  velocity =
    stem.nodes[grip.segment].velocity.mix(stem.nodes[grip.segment + 1].velocity, grip.share)
  pull = limited(stretch * pull_spring - velocity * pull_damping, hardest_pull)
  waggle = pull.cross(space.point((time * 23.0).cos(), 0.0, (time * 31.0).sin()))
  force = pull + waggle * (0.6 * space.ramp(stretch.length(), 20.0, 40.0))
  stem.nodes[grip.segment].load += force * (1.0 - grip.share)
  stem.nodes[grip.segment + 1].load += force * grip.share
}
