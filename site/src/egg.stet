// An egg's life: how it warms, cools, grows, dies and hatches. It's all counted in whole steps of
// the lake, so that no error builds up.
import ./heap { steps_in_second }

// Warmth is in 600ths of a degree, so that each rate is a whole number in a step.
pub const degree = 10 * steps_in_second
const coldest = 12 * degree
const warmest = 36 * degree
const deadly_warmth = 20 * degree
const growing_warmth = 30 * degree
const comfortable_warmth = 33 * degree

pub const day_count = 28
pub const steps_in_day = 15 * steps_in_second
pub const full_growth = day_count * steps_in_day
const deadly_steps = 60 * steps_in_second
const pipping_steps = 3 * steps_in_second

pub type Warmth = Int where coldest <= it <= warmest

// How many steps an egg has been warm enough to grow for.
pub type Growth = Int where 0 <= it <= full_growth

// `cold_steps` is how long it's been below 20 °C without a break.
pub data Embryo { growth: Growth, warmth: Warmth = warmest, cold_steps: Size = 0 }

pub type Egg = living(Embryo) | dead | hatched

pub type Wetness = dry | awash | lost

// How an egg lies in one step.
pub data Setting {
  wetness: Wetness = :dry,
  is_astray: Bool = false,
  is_in_bill: Bool = false,
  is_she_sitting: Bool = false,
}

pub fn on_day(day: Int) -> Egg { :living(Embryo { growth: day * steps_in_day }) }

pub fn Embryo.day(self) -> Int { @growth / steps_in_day }

// It's below 30 °C, which the notebook calls "chilled".
pub fn Embryo.is_too_cold_to_grow(self) -> Bool { @warmth < growing_warmth }

pub fn Egg.is_too_cold_to_grow(self) -> Bool {
  self is :living(embryo) and embryo.is_too_cold_to_grow()
}

// How far its shell has cracked, from 0 to 1.
pub fn Embryo.cracking(self) -> F64 {
  F64(max(@growth - (full_growth - pipping_steps), 0)) / F64(pipping_steps)
}

pub fn Setting.is_covered(self) -> Bool { @is_she_sitting and not @is_astray }

// It's below 33 °C, which keeps her from a stem, and her sitting would warm it.
pub fn Egg.wants_warming(self, setting: Setting) -> Bool {
  :living(embryo) = self else return false
  setting.wetness == :dry and setting.is_covered() and embryo.warmth < comfortable_warmth
}

// It's cracking, and will soon hatch if nothing changes.
pub fn Egg.is_pipping(self, setting: Setting) -> Bool {
  :living(embryo) = self else return false
  is_due = not embryo.is_too_cold_to_grow() and embryo.growth >= full_growth - pipping_steps
  is_due and setting.wetness == :dry and not setting.is_astray
}

// This is in tenths of a degree a second, which is also 600ths in a step.
table warming(wetness: Wetness, is_covered: Bool) -> Int {
  :dry | true  => 5
  :dry | false => -2
  _    | _     => -10
}

// The egg one step later.
pub fn Egg.after(self, setting: Setting) -> Egg {
  claim is_next(self, setting, result)

  // A dead egg stays dead, and a chick never goes back or dies.
  claim if self is not :living(_) { result == self }

  // No egg skips a step of its 28 days, or gets one without being warm.
  claim if self is :living(before) and result is :living(now) {
    now.growth == before.growth or (now.growth == before.growth + 1 and now.warmth >= 30 * 600)
  }

  claim if self is :living(before) and result == :hatched {
    before.growth == 28 * 900 or (before.growth == 28 * 900 - 1 and before.warmth + 5 >= 30 * 600)
  }

  :living(before) = self else return self
  warmth = (before.warmth + warming(setting.wetness, setting.is_covered())).clamp(coldest, warmest)
  cold_steps = if warmth < deadly_warmth { before.cold_steps + 1 } else { 0 }
  if setting.wetness == :lost or cold_steps >= deadly_steps { return :dead }

  growth = min(before.growth + Int(warmth >= growing_warmth), full_growth)
  can_hatch = setting.wetness == :dry and not setting.is_astray and not setting.is_in_bill
  if growth == full_growth and can_hatch { return :hatched }
  :living(Embryo { growth, warmth, cold_steps })
}

// The rules for one step, in their own figures: 600 to a degree, 60 to a second and 900 to a day.
pub spec fn is_next(egg: Egg, setting: Setting, next: Egg) -> Bool {
  :living(before) = egg else return next == egg
  warmth = if setting.wetness == :awash {
    max(before.warmth - 600 / 60, 12 * 600)
  } else if setting.is_she_sitting and not setting.is_astray {
    min(before.warmth + 300 / 60, 36 * 600)
  } else {
    max(before.warmth - 120 / 60, 12 * 600)
  }

  cold_steps = if warmth >= 20 * 600 { 0 } else { before.cold_steps + 1 }
  growth = before.growth + (if warmth >= 30 * 600 and before.growth < 28 * 900 { 1 } else { 0 })
  dies = setting.wetness == :lost or cold_steps >= 60 * 60
  is_free = setting.wetness == :dry and not (setting.is_astray or setting.is_in_bill)
  match next {
    :dead => dies
    :hatched => not dies and growth == 28 * 900 and is_free
    :living(now) => not dies
      and not (growth == 28 * 900 and is_free)
      and now.warmth == warmth
      and now.growth == growth
      and now.cold_steps == cold_steps
  }
}
