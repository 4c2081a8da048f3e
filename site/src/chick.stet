// A chick, from the shell to her back. It only reads the lake, so it has no weight and no contacts.
import ./body { Body }
import ./clutch { Clutch }
import ./heap { step_seconds, steps_in_second }
import ./rod { Rod }
import ./space { Point, at_height, limited, radius_of, turn_between }
import ./water { Water }
import ./weave { egg_radius, mooring_radius }

pub const hatching_steps = 3 * steps_in_second

// Each of these is how far it goes in a step.
const swimming_pace = 28.0 * step_seconds
const clambering_pace = 13.0 * step_seconds
const settling_pace = 28.0 * step_seconds
const top_pace = 80.0 * step_seconds

const highest_step = 7.0

// From this far off her middle, it's against her side and can start to climb.
const boarding_distance = 10.0

// Where each chick rides, forward of her middle and to her left.
const seats: List<(F64, F64)> = [(0.5, 2.9), (-1.0, -2.9), (-7.0, 0.0)]

// It's `waiting` until it first gets to her, and `swimming` whenever she has dived from under it.
pub type Doing = hatching(steps: Size) | waiting | climbing | riding | swimming

// `at` is the middle of its underside.
pub data Chick { at: Point, heading: F64, doing: Doing = :hatching(0) }

// What a chick goes by in one step. `before` is her body as it was when the step began.
pub data Surroundings { mother: Body, before: Body, is_she_home: Bool, nest: Clutch, water: Water }

pub fn Chick.out_of(egg: Rod, water: Water) -> Chick {
  claim result.is_afloat(water)

  var chick = Chick {
    at: clutch.middle_of(egg) - space.up(egg_radius),
    heading: space.bearing_to(egg.nodes[1].at - egg.nodes[0].at),
  }

  chick.float(water)
  chick
}

pub fn seat_on(mother: Body, number: Int) -> Point {
  mother.on_back(seats[number].0, seats[number].1)
}

// Does one step. `number` says which of her chicks it is.
pub fn Chick.advance(edit self, number: Int, around: Surroundings) {
  claim @is_afloat(around.water)

  mother = around.mother
  seat = seat_on(mother, number)
  if mother.is_diving and @doing is :climbing | :riding { @doing = :swimming }

  match @doing {
    :hatching(steps) => {
      @settle(around)
      @doing = if steps < hatching_steps { :hatching(steps + 1) } else { :waiting }
    }
    :waiting | :swimming => {
      if not mother.is_diving and (around.is_she_home or @doing == :swimming) { @make_for(mother) }
      @settle(around)
    }
    :climbing => {
      // It keeps up with her, and goes up her side before it goes across her back.
      from = seat_on(around.before, number)
      way = from - @at
      onward = at_height(limited(at_height(way, 0.0), 3.0), way.z)
      @at += limited(seat - from + limited(onward, clambering_pace), top_pace)
      if way.length() < 0.5 { @doing = :riding }
    }
    :riding => {
      @at += limited(seat - @at, top_pace)
      @turn_to(mother.heading + 0.12 * seats[number].1)
    }
  }

  @float(around.water)
}

// It isn't under the water, waves and all.
pub spec fn Chick.is_afloat(self, water: Water) -> Bool {
  not (@at.z < water.height_at(at_height(@at, 0.0)))
}

// A wave lifts it, even from halfway up her side.
fn Chick.float(edit self, water: Water) {
  surface = water.height_at(at_height(@at, 0.0))
  if @at.z < surface { @at.z = surface }
}

fn Chick.turn_to(edit self, bearing: F64) { @heading += 0.12 * turn_between(@heading, bearing) }

fn Chick.make_for(edit self, mother: Body) {
  way = at_height(mother.at - @at, 0.0)
  @turn_to(space.bearing_to(way))
  @at += limited(way, if radius_of(@at) < mooring_radius { clambering_pace } else { swimming_pace })
  if way.length() < boarding_distance { @doing = :climbing }
}

// It steps up or down onto the stems that are under it, if there are any.
fn Chick.settle(edit self, around: Surroundings) {
  footing = around.nest.footing_at(@at, @at.z + highest_step)
  @at.z += (footing - @at.z).clamp(-settling_pace, settling_pace)
}
