// Whether the grebe goes to an egg that's astray, and to which. rescue.stet has what she then does.
//
// There are three questions, and each builds on the last. `priority` ranks an egg against the
// stems, `wants` says whether its turn has come, and `can_set_out` asks for a floor as well.
import ./body { shuffle_seconds }
import ./clutch { Clutch, EggId, egg_ids, middle_of }
import ./hand { Hand }
import ./heap { step_seconds }
import ./outlook { Outlook, keeps_her_off }
import ./rescue { Rescue }
import ./space { origin, radius_of }
import ./survey
import ./weave { egg_count }

// This is long enough for one whole shuffle, which may be all that an egg needs.
const nudging_seconds = shuffle_seconds + 2.0

type Priority = left_alone | before_stems | after_stems

pub type EggWatch {
  // How long she's sat since she first wanted an egg, or 0 if she hasn't.
  seconds_nudging: F64 = 0.0,
  last_tried: EggId = 0,
  // The eggs that she has tried in vain since her last patch.
  pub readonly has_beaten_her: [Bool; egg_count] = [false; egg_count],
}

pub fn EggWatch.new() -> EggWatch { EggWatch {} }

// A chilled egg comes before stems, but takes turns with them if it's pinned.
fn EggWatch.priority(self, outlook: Outlook, egg: EggId) -> Priority {
  if not outlook.clutch.needs_rescue(egg) or is_hand_too_near(outlook, egg) { return :left_alone }
  is_urgent = outlook.lives[egg].is_too_cold_to_grow() and not @has_beaten_her[egg]
  if is_urgent { :before_stems } else { :after_stems }
}

// She won't put her head down with a hand near.
fn is_hand_too_near(outlook: Outlook, egg: EggId) -> Bool {
  hand = outlook.hand.place() else return false
  is_clear = radius_of(hand - middle_of(outlook.clutch.eggs[egg])) > survey.wary_distance
  keeps_her_off(hand) or not is_clear
}

// This leaves out the floor. So her time for nudging runs on while there's none, and a try counts
// as failed if the floor goes as she stoops.
pub fn EggWatch.wants(self, outlook: Outlook, egg: EggId) -> Bool {
  match @priority(outlook, egg) {
    :left_alone => false
    :before_stems => true
    :after_stems => outlook.nearest_stem_to_fetch(origin) is none
  }
}

fn EggWatch.can_set_out(self, outlook: Outlook, egg: EggId) -> Bool {
  @wants(outlook, egg) and outlook.clutch.berth_for(egg) is not none
}

pub fn EggWatch.keeps_her_from_stems(self, outlook: Outlook) -> Bool {
  claim result == any egg: EggId {
    outlook.lives[egg].is_too_cold_to_grow()
      and not @has_beaten_her[egg]
      and can_be_brought_in(outlook.clutch, outlook.hand, egg)
  }

  egg_ids.any(egg => @priority(outlook, egg) == :before_stems and @can_set_out(outlook, egg))
}

// It's astray and not past saving, it has a floor, and no hand is too near.
pub spec fn can_be_brought_in(eggs: Clutch, hand: Hand, egg: EggId) -> Bool {
  rod = eggs.eggs.get(egg) else return false
  middle = rod.along(0, 0.5)
  radius_of(middle) >= 8.0
    and not (rod.kind is :hatched or radius_of(middle) > 32.0 or middle.z < eggs.level - 4.0)
    and eggs.berth_for(egg) is not none
    and (if hand.place() is some(place) {
      not (radius_of(place) < 42.0) and radius_of(place - middle) > 19.0
    })
}

// Does one step of her time at home. Returns an egg to go to, once nudging hasn't brought it in.
// She takes them in turn, so that one that's pinned can't keep her from the others.
pub fn EggWatch.advance(edit self, outlook: Outlook) -> EggId? {
  in_turn = List.filled_by(egg_count, i => EggId((@last_tried + 1 + i) % egg_count))
  wanted = in_turn.first_where(egg => @wants(outlook, egg))
  if wanted is not none or @seconds_nudging > 0.0 { @seconds_nudging += step_seconds }

  // She doesn't forget an egg as soon as it's in, since it may roll out after every nudge.
  if wanted is none and @seconds_nudging > 2.0 * nudging_seconds { @seconds_nudging = 0.0 }

  egg = try wanted
  if @seconds_nudging < nudging_seconds or not @can_set_out(outlook, egg) { return none }
  (@last_tried, @seconds_nudging) = (egg, 0.0)
  egg
}

// If a hand put her off before she had hold, that wasn't a try.
pub fn EggWatch.note_end_of(edit self, rescue: Rescue, outlook: Outlook) {
  was_fair_try = rescue.has_hold() or @wants(outlook, rescue.egg)
  if was_fair_try and outlook.clutch.needs_rescue(rescue.egg) { @has_beaten_her[rescue.egg] = true }
}

pub fn EggWatch.note_patch(edit self) { @has_beaten_her = [false; egg_count] }
