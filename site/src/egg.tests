const uncovered = Setting {}
const covered = Setting { is_she_sitting: true }
const awash_under_her = Setting { wetness: :awash, is_she_sitting: true }

fn Egg.left(self, setting: Setting, seconds: Int, steps: Int = 0) -> Egg {
  var egg = self
  for _ in 0..seconds * 60 + steps { egg = egg.after(setting) }
  egg
}

// Its warmth in degrees, and its growth in days.
fn Egg.reading(self) -> (F64, F64)? {
  :living(embryo) = self else return none
  (F64(embryo.warmth) / 600.0, F64(embryo.growth) / 900.0)
}

test "an uncovered egg grows for 30 seconds, cools to 12 degrees, and dies at 140" {
  egg = on_day(8)
  expect egg.left(uncovered, 30).reading() == some((30.0, 10.0))
  expect egg.left(uncovered, 80).reading() == some((20.0, 10.0))
  expect egg.left(uncovered, 120).reading() == some((12.0, 10.0))
  expect egg.left(uncovered, 140, steps: -1).reading() == some((12.0, 10.0))
  expect egg.left(uncovered, 140) == :dead
  expect egg.left(uncovered, 140).left(covered, 600) == :dead
}

test "an egg that's awash under her grows for 6 seconds, and dies at 76" {
  egg = on_day(8)
  expect egg.left(awash_under_her, 6).reading() == some((30.0, 8.4))
  expect egg.left(awash_under_her, 16).reading() == some((20.0, 8.4))
  expect egg.left(awash_under_her, 76, steps: -1) is :living(_)
  expect egg.left(awash_under_her, 76) == :dead
}

test "an awash egg is saved if it's dry and covered from second 50, but not from second 62" {
  early = on_day(8).left(awash_under_her, 50)
  expect early.left(covered, 66 - 50).reading() == some((20.0, 8.4))
  expect early.left(covered, 86 - 50, steps: -1).reading()?.1 == 8.4
  expect early.left(covered, 86 - 50 + 9, steps: -1).reading()?.1 == 9.0

  late = on_day(8).left(awash_under_her, 62)
  expect late.left(covered, 76 - 62, steps: -1) is :living(_)
  expect late.left(covered, 76 - 62) == :dead
}

test "two cold spells of 59 seconds don't add up" {
  // It's at 20 degrees after 16 seconds, and takes as long to get back there from 12.
  warmed = on_day(8).left(awash_under_her, 16 + 43).left(covered, 16 + 2)
  expect warmed.reading() == some((21.0, 8.4))
  expect warmed.left(awash_under_her, 1 + 59) is :living(_)
  expect warmed.left(awash_under_her, 1 + 60) == :dead
}

test "a covered egg stays at 36 degrees, and one that's astray isn't covered" {
  expect on_day(8).left(covered, 15).reading() == some((36.0, 9.0))
  expect on_day(8).left(Setting { ..covered, is_astray: true }, 15).reading() == some((33.0, 9.0))
}

test "a lost egg dies at once, even on its last day" {
  expect on_day(each(4, 28)).after(Setting { ..covered, wetness: :lost }) == :dead
}

test "an egg hatches on day 28, but waits while it's awash, astray or in her bill" {
  expect on_day(8).left(covered, 300, steps: -1) is :living(_)
  expect on_day(8).left(covered, 300) == :hatched

  hindered = each(awash_under_her, Setting { is_astray: true }, Setting { is_in_bill: true })
  waiting = on_day(28).left(hindered, 40)
  expect waiting.reading()?.1 == 28.0 and waiting.after(uncovered) == :hatched
}
