// What the grebe decides to do. She sits on her eggs, fetches a loose stem, lays it on the lowest
// part of the rim that she can reach, and sits down again. egg_watch.stet says when she goes to a
// stray egg instead.
import math { pi }

import ./body { Body, neck_reach, shuffle_seconds }
import ./chain { StemId }
import ./clutch { EggId }
import ./egg_watch { EggWatch }
import ./hand { Hand }
import ./heap { step_seconds, steps_in_second }
import ./outlook { Outlook, is_trailing, keeps_her_off }
import ./rescue { Rescue }
import ./rim { PartId, is_lowest_reachable }
import ./rod { Rod }
import ./space { Point, around, at_height, origin, radius_of, ramp, turn_between }
import ./survey

const rest_seconds = 2.5
const tuck_seconds = 0.9

// An egg that wants warming keeps her from a stem until she has sat for this many steps.
const longest_warming = 20 * steps_in_second

// On the eggs she's this far from the middle, so that she still has a side to put her weight on.
const sitting_radius = 2.5

// Off them she's this far out, with the eggs against her side.
const seat_radius = 10.5

// She's home when she's on the surface within this far of the middle.
const home_radius = 2.0 * seat_radius

// At this bearing she's behind the eggs, as the watcher first sees them.
const far_seat = 1.6

// In each round of this many seconds of sitting, she's up to turn the eggs for the last few.
const round_seconds = 16
const turning_seconds = 4

pub type Errand =
  | brooding
  | fetching(stem: StemId)
  | bringing(stem: StemId)
  | patching(stem: StemId)
  | tucking(stem: StemId)
  | freeing(Rescue)

// How she stands toward the eggs in the cup. She's `warming` when she has put off a stem for them.
pub type Care = elsewhere | kept_off | sitting | warming

pub data Patch { stem: StemId, part: PartId }

pub type Bird {
  pub body: Body,
  pub readonly errand: Errand = :brooding,
  // The part of the rim that she's patching, or that she patched last.
  pub readonly part: PartId = 0,
  // The bearing of the place where she sits.
  seat: F64,
  // How long she's been at this errand, and how long since she shifted her weight.
  seconds: F64 = 0.0,
  seconds_still: F64 = 2.0,
  pub readonly watch: EggWatch = EggWatch(),
  // How many steps she has sat for since her last errand.
  pub readonly steps_sat: Size = 0,
  pub readonly care: Care = :sitting,
  // She has stepped off the eggs to turn them.
  pub readonly is_turning: Bool = false,
}

pub fn Bird.new(level: F64) -> Bird {
  Bird { body: Body(around(far_seat, seat_radius, level + 5.0), far_seat + 2.0), seat: far_seat }
}

pub fn Bird.carried_stem(self) -> StemId? { @errand.carried_stem() }

pub fn Errand.carried_stem(self) -> StemId? {
  match self {
    :bringing(stem) | :patching(stem) => stem
    else => none
  }
}

pub fn Bird.is_home(self) -> Bool { not @body.is_diving and radius_of(@body.at) < home_radius }

pub fn Bird.is_sitting(self, hand: Hand) -> Bool {
  claim result
    == (@errand == :brooding
      and not @body.is_diving
      and radius_of(@body.at) < 21.0
      and not (hand.place() is some(place) and radius_of(place) < 42.0))

  @errand == :brooding and @is_home() and not (hand.place() is some(place) and keeps_her_off(place))
}

pub fn Bird.has_in_bill(self, egg: EggId) -> Bool {
  @errand is :freeing(rescue) and rescue.egg == egg and rescue.has_hold()
}

// As she settles in a new seat, she rolls the eggs back to the middle.
pub fn Bird.is_shuffling(self) -> Bool {
  @errand == :brooding and @seconds_still < 1.5 and radius_of(@body.at) < home_radius
}

pub spec fn is_over(stem: Rod, part: PartId) -> Bool {
  any height: F64 {
    (stem.middle() - around(rim.bearing_of(part), 21.0, height)).length() < 4.0
  }
}

// Does one step of her errand. Returns the patch if she lays a stem.
pub fn Bird.advance(edit self, outlook: Outlook) -> Patch? {
  claim if result is some(patch) {
    is_lowest_reachable(outlook.rim, patch.part) and old @carried_stem() == patch.stem
  }

  // Of parts that are equally low, it's the one that she was already making for.
  claim if result is some(patch) { outlook.rim.lowest_reachable(old @part) == patch.part }

  // The stem's middle is then over that part: within 4 cm of a spot that's further from its edges.
  claim if result is some(patch) { is_over(outlook.stem(patch.stem), patch.part) }

  // She never drops a stem anywhere else, or swaps it for another.
  claim if old @carried_stem() is some(stem) {
    if result is none { @carried_stem() == stem } else { @carried_stem() is none }
  }

  // She never robs the heap of a stem that's holding in it, or takes the stem that the watcher is
  // holding.
  claim if old @carried_stem() is none and @carried_stem() is some(stem) {
    outlook.hand.held_stem() != stem
      and (outlook.clutch.places[stem] != :nest or is_trailing(outlook.stem(stem)))
  }

  // She only goes to an egg that's astray, with her bill empty and a floor for it. There's nothing
  // to fetch, unless it's chilled and hasn't beaten her since her last patch.
  claim if old @errand is not :freeing(_) and @errand is :freeing(rescue) {
    old @errand == :brooding
      and not rescue.has_hold()
      and outlook.clutch.needs_rescue(rescue.egg)
      and outlook.clutch.berth_for(rescue.egg) is not none
      and (outlook.nearest_stem_to_fetch(origin) is none
        or (outlook.lives[rescue.egg].is_too_cold_to_grow()
          and not (old @watch.has_beaten_her)[rescue.egg]))
  }

  // An egg has beaten her only if a try at it ends with it still astray, and that holds until her
  // next patch.
  claim every egg: EggId {
    if result is not none {
      not @watch.has_beaten_her[egg]
    } else if (old @watch.has_beaten_her)[egg] {
      @watch.has_beaten_her[egg]
    } else if @watch.has_beaten_her[egg] {
      old @errand is :freeing(rescue)
        and rescue.egg == egg
        and @errand == :brooding
        and outlook.clutch.needs_rescue(egg)
    }
  }

  // Once she has rested, she leaves for any stem that she finds, unless an egg keeps her.
  claim if old @errand == :brooding {
    (@errand is :fetching(_))
      == (old @seconds + step_seconds > 2.5
        and outlook.nearest_stem_to_fetch(old @body.at) is not none
        and not (outlook.has_egg_to_warm and old @steps_sat < 20 * 60)
        and not (old @watch).keeps_her_from_stems(outlook))
  }

  claim @steps_sat
    == if old @errand == :brooding {
      old @steps_sat + Int(old @is_sitting(outlook.hand))
    } else {
      0
    }

  // Each try runs out, however fast the egg is pinned, and she then looks for stems again.
  claim if old @errand is :freeing(before) {
    @errand == :brooding or (@errand is :freeing(now) and now.steps_left() < before.steps_left())
  }

  @seconds += step_seconds
  is_warming = outlook.has_egg_to_warm and @steps_sat < longest_warming
  @sit_or_stand(outlook)
  match @errand {
    :brooding => @brood(outlook, is_warming)
    :fetching(stem) => @fetch(stem, outlook)
    :bringing(stem) => @bring(stem, outlook)
    :patching(stem) => return @patch(stem, outlook)
    :tucking(_) => @tuck(outlook)
    :freeing(rescue) => @free(rescue, outlook)
  }

  @care = @care_in(outlook, is_warming)
  none
}

fn Bird.begin(edit self, errand: Errand) {
  @errand = errand
  @seconds = 0.0
}

fn Bird.care_in(self, outlook: Outlook, is_warming: Bool) -> Care {
  if not @is_sitting(:away) or not outlook.clutch.has_egg_in_cup() { return :elsewhere }
  if not @is_sitting(outlook.hand) { return :kept_off }
  if is_warming and outlook.nearest_stem_to_fetch(@body.at) is not none {
    :warming
  } else {
    :sitting
  }
}

// She lies low on the eggs, stands to step over them, and stands taller to turn them. She does that
// while one hatches too, or it would happen out of sight.
fn Bird.sit_or_stand(edit self, outlook: Outlook) {
  if @errand != :brooding { @steps_sat = 0 }
  if @is_sitting(outlook.hand) { @steps_sat += 1 }
  is_due = outlook.is_egg_hatching
    or @steps_sat / steps_in_second % round_seconds >= round_seconds - turning_seconds
  is_on_eggs = @is_sitting(outlook.hand) and outlook.clutch.has_egg_in_cup()
  (@is_turning, @body.is_lying) = (is_on_eggs and is_due, is_on_eggs and not is_due)

  is_afloat = @body.at.z < outlook.level() - 3.0
  @body.stand(
    if @is_turning {
      5.0
    } else if is_afloat or @body.is_lying {
      0.0
    } else {
      3.8 * (1.0 - ramp(radius_of(@body.at), 6.0, seat_radius))
    }
  )
}

fn Bird.brood(edit self, outlook: Outlook, is_warming: Bool) {
  @body.stretch(@gaze(outlook))
  is_free = @seconds > rest_seconds and not is_warming and not @watch.keeps_her_from_stems(outlook)
  if is_free and outlook.nearest_stem_to_fetch(@body.at) is some(stem) {
    @begin(:fetching(stem))
  } else if @head_home(outlook, home_radius) {
    @shift_weight(outlook)
    if @watch.advance(outlook) is some(egg) { @begin(:freeing(Rescue { egg })) }
  }
}

// She keeps an eye on the hand, bends to her eggs as she settles, and otherwise looks about her.
fn Bird.gaze(self, outlook: Outlook) -> Point? {
  if @body.is_diving { return none }
  if @is_turning {
    return at_height(origin, @body.at.z + 3.0 + (@seconds * 5.0).sin())
  }

  if outlook.hand.place() is some(hand) {
    return @body.at + around(space.bearing_to(hand - @body.at), 21.0, 29.0)
  }

  if @is_shuffling() { return @body.at + around(@body.heading + 0.85, 15.0, 7.0) }
  glance = (3.0 * (@seconds * 1.1).sin() * (@seconds * 0.43).cos()).tanh()
  @body.at + around(@body.heading + 0.4 * glance, 21.0, 26.0)
}

// Returns true once she's on the surface and within `radius` of the middle.
fn Bird.head_home(edit self, outlook: Outlook, radius: F64) -> Bool {
  if not @body.change_depth(none, outlook.level(), outlook.reeds) { return false }
  if radius_of(@body.at) < radius { return true }
  @body.travel(origin, outlook.reeds)
  @seat = space.bearing_to(@body.at)
  false
}

// She moves round the eggs toward the high side of the raft, which trims it. If a hand keeps
// her off them, she goes to the far side at once.
fn Bird.shift_weight(edit self, outlook: Outlook) {
  @seconds_still += step_seconds
  if outlook.hand.place() is some(hand) and keeps_her_off(hand) {
    @seat = space.bearing_to(hand) + pi
  } else if outlook.is_egg_hatching {
    @seat = far_seat
  } else if @seconds_still > shuffle_seconds {
    turn = turn_between(@seat, outlook.rim.high_side())
    @seat += turn.abs().clamp(0.7, 1.6).copysign(turn)
    @seconds_still = 0.0
  }

  bearing = space.bearing_to(@body.at)
  radius = if @body.is_lying { sitting_radius } else { seat_radius }
  @body.sidle(around(bearing + turn_between(bearing, @seat).clamp(-0.6, 0.6), radius))
  _ = @body.face(@body.at + around(bearing + 2.0, 10.0))
}

fn Bird.fetch(edit self, stem: StemId, outlook: Outlook) {
  if not outlook.is_to_be_fetched(stem) {
    @errand = :brooding
    return
  }

  middle = outlook.stem(stem).middle()
  depth: F64? = if middle.z < outlook.level() - 18.0 { middle.z + 2.0 } else { none }
  is_near = @body.change_depth(depth, outlook.level(), outlook.reeds) and @approach(middle, outlook)
  @body.stretch(if is_near { middle } else { none })
  if (@body.bill - middle).length() < 3.0 { @begin(:bringing(stem)) }
}

// Returns true once a place is in front of her, at about the length of her neck.
fn Bird.approach(edit self, place: Point, outlook: Outlook) -> Bool {
  distance = @body.distance_to(place)
  if distance > neck_reach - 2.0 {
    @body.travel(place, outlook.reeds)
    return distance < neck_reach + 8.0
  }

  @body.sidle(place - at_height(place - @body.at, 0.0).normalize_or_zero() * (neck_reach - 6.0))
  @body.face(place) < 0.6
}

fn Bird.bring(edit self, stem: StemId, outlook: Outlook) {
  @body.stretch(none)
  if @head_home(outlook, seat_radius) { @begin(:patching(stem)) }
}

// She stands over the eggs, from where she can turn to any part. She chooses afresh in every step,
// so the part is still the lowest when she lets go.
fn Bird.patch(edit self, stem: StemId, outlook: Outlook) -> Patch? {
  @body.sidle(origin)
  lowest = outlook.rim.lowest_reachable(@part)
  @part = lowest else @part
  spot = @spot(outlook)
  is_facing = @body.face(spot) < 0.7
  @body.stretch(if is_facing and lowest is not none { spot } else { none })

  part = try lowest
  is_in_place =
    (@body.bill - spot).length() < 2.0 and (outlook.stem(stem).middle() - spot).length() < 4.0
  if not is_in_place { return none }
  @begin(:tucking(stem))
  @watch.note_patch()
  Patch { stem, part }
}

// Just above her part of the rim, or on the water if that's awash.
fn Bird.spot(self, outlook: Outlook) -> Point {
  height = outlook.level() + max(F64(outlook.rim.parts[@part].height) / 10.0, 0.0) + 1.0
  survey.spot_of(@part, height: height.clamp(@body.at.z - 18.0, @body.at.z + 28.0))
}

fn Bird.tuck(edit self, outlook: Outlook) {
  @body.stretch(@spot(outlook) + space.up(2.0 * (@seconds * 16.0).sin()))
  if @seconds < tuck_seconds { return }
  @seat = @body.heading - 2.0
  @seconds_still = 0.0
  @begin(:brooding)
}

fn Bird.free(edit self, rescue: Rescue, outlook: Outlook) {
  next = rescue.after(edit @body, outlook.clutch, @watch.wants(outlook, rescue.egg))
  if next is none { @watch.note_end_of(rescue, outlook) }
  @errand = if next is some(going_on) { :freeing(going_on) } else { :brooding }
  @seat = space.bearing_to(@body.at)
}
