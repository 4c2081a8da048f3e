// How the grebe gets about: she swims, dives, clambers over the heap and stretches her neck.
import math { pi }

import ./chain { StemId }
import ./clutch
import ./heap { step_seconds }
import ./rod { Rod, gravity }
import ./space { Point, around, at_height, limited, radius_of, ramp, turn_between }
import ./weave
import ./weight

pub const body_weight = 65.0 * gravity

// Her underside is this far below the surface when she swims.
const draft = 4.5

// She can climb onto what's up to this far above her underside. Anything higher is over her back.
const highest_step = 15.0

// She dives and surfaces at least this far out, so as to clear the nest.
const open_water = 46.0

// Her bill can reach this far from the middle of her body.
pub const neck_reach = 27.0

// On the nest, she shifts her weight this often.
pub const shuffle_seconds = 6.0

const lying_roundness = 20.0

const swimming_speed = 38.0
pub const clambering_speed = 19.0
const diving_speed = 26.0
const turning_speed = 3.4
const bill_speed = 70.0
const reed_clearance = 6.5

// `at` is the middle of her underside, and `bill` is the tip of her bill.
pub data Body {
  at: Point,
  heading: F64,
  bill: Point,
  is_diving: Bool = false,
  // Her breast tips up by this angle as she climbs, and down as she dives.
  pitch: F64 = 0.0,
  // How far she has raised herself on her legs. It has no bearing on the stems.
  stance: F64 = 0.0,
  // She's spread over the eggs, so the sides of the cup take her weight, and not just its floor.
  is_lying: Bool = false,
  // How far she went in the last step.
  stride: Point = space.origin,
}

pub fn Body.new(at: Point, heading: F64) -> Body {
  Body { at, heading, bill: at + resting_bill(heading) }
}

fn resting_bill(heading: F64) -> Point { around(heading, 22.0, 27.0) }

// The middle of her trunk, and how far it's tipped up. Her legs raise them both.
pub fn Body.trunk(self) -> (Point, F64) { (@at + space.up(5.9 + @stance), @pitch + 0.05 * @stance) }

pub fn Body.on_back(self, forward: F64, left: F64) -> Point {
  (middle, tilt) = @trunk()
  along = around(@heading, tilt.cos(), tilt.sin())
  across = around(@heading + pi / 2.0, 1.0)
  middle + along * forward + across * left + along.cross(across) * 5.5
}

pub fn Body.distance_to(self, place: Point) -> F64 { radius_of(place - @at) }

// Turns a little toward a place, and returns how far she still has to turn.
pub fn Body.face(edit self, place: Point) -> F64 {
  turn = turn_between(@heading, space.bearing_to(place - @at))
  most = turning_speed * step_seconds
  @heading += (turn * 0.15).clamp(-most, most)
  turn.abs()
}

// Moves a little toward a place without turning, as she does when she shuffles on the nest.
pub fn Body.sidle(edit self, place: Point, speed: F64 = clambering_speed * 0.6) {
  @stride = limited(at_height(place - @at, 0.0) * 0.1, speed * step_seconds)
  @at += @stride
}

// Goes a little way toward a place, head first, slipping round any reed that's in the way.
pub fn Body.travel(edit self, place: Point, reeds: [Point]) {
  is_under_way = 1.0 - ramp(@face(place), 0.3, 1.3)
  afloat = if @is_diving { 1.0 } else { ramp(radius_of(@at), 26.0, 42.0) }
  speed = space.mix(clambering_speed, swimming_speed, afloat) * is_under_way
  @stride = around(@heading, speed * step_seconds)
  for reed in reeds {
    away = at_height(@at - reed, 0.0)
    if away.length() > reed_clearance or away.dot(@stride) >= 0.0 { continue }
    aside = space.up(1.0).cross(away).normalize_or_zero()
    @stride = aside * (speed * step_seconds).copysign(aside.dot(@stride))
  }

  @at += @stride
}

// Heads for open water, and there dives or surfaces. Returns true once she's at that depth.
pub fn Body.change_depth(edit self, depth: F64?, level: F64, reeds: [Point]) -> Bool {
  if not @is_diving and depth is none { return true }
  is_under_nest = @is_diving and depth is some(deep) and @at.z < max(deep + 3.0, level - 26.0)
  if not is_under_nest and radius_of(@at) < open_water {
    outward = if radius_of(@at) < 15.0 { @heading } else { space.bearing_to(@at) }
    @travel(@at + around(outward, 20.0), reeds)
    return false
  }

  most = diving_speed * step_seconds
  rise = ((depth else level - draft) - @at.z).clamp(-most, most)
  @at.z += rise
  @stride.z = rise
  @is_diving = depth is not none or rise > most / 2.0
  is_under_nest
}

// Moves her bill toward a place, as far as her neck allows, or else back to where she holds it.
pub fn Body.stretch(edit self, place: Point?) {
  at_rest = if @is_diving {
    around(@heading, 31.0, 7.0 + @stride.z * 20.0)
  } else {
    resting_bill(@heading)
  }

  wanted = if place is some(aim) { aim - @at } else { at_rest }
  @bill += @stride
  @bill += limited((@at + wanted - @bill) * 0.2, bill_speed * step_seconds)

  // Her head swings round with her body, and never goes behind it.
  held = @bill - @at
  swing = turn_between(@heading, space.bearing_to(held)).clamp(-0.9, 0.9)
  reach = radius_of(held).clamp(15.0, neck_reach + 5.0)
  @bill = @at + around(@heading + swing, reach, held.z.clamp(-20.0, 30.0))
}

// Rises or sinks a little toward a stance.
pub fn Body.stand(edit self, stance: F64) { @stance = space.mix(@stance, stance, 0.1) }

// Rests her weight on the stems that are under her and aren't `held`. The lake takes whatever they
// don't.
pub fn Body.bear_down(edit self, edit stems: [Rod], surface: F64, held: [StemId?]) {
  if not @is_diving {
    footing = weight.bear_down(
      edit stems,
      @at,
      body_weight,
      surface - draft,
      highest: @at.z + highest_step,
      held: held,
      roundness: if @is_lying { lying_roundness } else { weight.usual_roundness },
    )
    @stride.z = (footing - @at.z) * 0.25
    @at.z += @stride.z
  }

  @pitch = space.mix(@pitch, (@stride.z * 2.0).clamp(-0.8, 0.8), 0.08)
}

// Holds a stem crosswise in her bill. Its ends are held more loosely, so they sway.
pub fn Body.carry(self, edit stem: Rod) {
  // Water streams out of one that she's brought up from the bed, or it would only sink again.
  if not @is_diving and stem.density() > 0.8 {
    stem.soak = max(stem.soak - 0.3 * step_seconds, 0.0)
  }

  curl = if stem.kind is :stem(own, _) { own } else { 0.0 }
  held = weave.arc(@bill, space.bearing_to(@bill - @at), stem.span, curl)
  for i, edit node in stem.nodes {
    firmness = if i == held.size / 2 { 1500.0 } else { 350.0 }
    node.load = limited(held[i] - node.at, 6.0) * firmness - node.velocity * 25.0
  }
}

// Draws an egg after her bill, with no more force than her own weight. She steadies it as well, so
// that it doesn't leap when it comes free.
pub fn Body.draw(self, edit egg: Rod) {
  pull = limited((@bill - clutch.top_of(egg)) * 32000.0, body_weight)
  for edit node in egg.nodes { (node.load, node.drag) = (pull / 2.0, 400.0) }
}
