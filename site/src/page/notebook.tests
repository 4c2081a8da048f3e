// What the notebook says of the grebe, the stems and the eggs.
import test_tabs { BrowserTab, becomes_true, css, wait }

import ./helpers { carried, egg_rows, errand, keep_her_off, lake, new_rows, open_lake, tally }

with test_tabs

// How much of the space just above the cup is the white of her neck.
fn white_over_nest(tab: BrowserTab) -> Int {
  List
    .filled_by(30, i => tab.color_at(lake, 240.0 + 6.0 * F64(i), 235.0))
    .count(color => { color.r > 205 and color.b > 185 and color.r - color.b < 30 })
}

test "the grebe sits on the nest, leaves it for a stray, and comes back carrying that" {
  set_time_limit(120s)
  tab = open_lake()
  expect tally(tab) == [166, 4, 0, 0] and white_over_nest(tab) >= 2
  expect becomes_true(8s, () => carried(tab) == 1)
  expect white_over_nest(tab) == 0
  expect becomes_true(8s, () => carried(tab) == 0)
}

test "the notebook follows her through a patch" {
  set_time_limit(120s)
  tab = open_lake()
  expect tab.texts(css("#patches, #eggs")) == ["0", "3 dry"]
  var errands: List<Text> = [errand(tab)]
  for _ in 0..300 {
    wait(100ms)
    if errands.last() != errand(tab) { errands.push(errand(tab)) }
    if errands.size == 6 { break }
  }

  expect errands == [
    "Sitting on her eggs.",
    "Swimming out for a stray.",
    "Bringing a stem home.",
    "Reaching for the lowest part.",
    "Tucking it in.",
    "Sitting on her eggs.",
  ]
  expect tab.texts(css("#patches")) == ["1"]
}

test "the bar is shared out as the figures are" {
  set_time_limit(120s)
  tab = open_lake()
  whole = tab.bounding_box(css(".bar")).width
  expect tally(tab) == [166, 4, 0, 0]
  expect tab.bounding_box(css(".bar .is-nest")).width.is_near(whole * 166.0 / 170.0, 0.5)
  expect tab.bounding_box(css(".bar .is-adrift")).width.is_near(whole * 4.0 / 170.0, 0.5)
}

test "each egg has a row, which follows it as it grows and chills" {
  set_time_limit(240s)
  tab = open_lake()
  expect egg_rows(tab) == new_rows
  keep_her_off(tab)
  wait(32500ms)
  expect egg_rows(tab) == [10, 8, 6].map(day => "Day {day} of 28, 29.5 °C, chilled")
  expect becomes_true(15s, () => errand(tab) == "Kept off eggs by your hand.")
}

test "she hatches all three on the page, and a new nest has three new eggs and no chicks" {
  set_time_limit(15m)
  tab = open_lake()
  tab.click("Fast-forward")
  wait(74s)
  expect tab.texts(css("#eggs")) == ["3 dry"] and egg_rows(tab)[0].starts_with("Day 27 of 28, ")
  expect becomes_true(46s, () => tab.texts(css("#eggs")) == ["3 hatched"])
  expect egg_rows(tab) == ["Hatched", "Hatched", "Hatched"]
  expect becomes_true(10s, () => errand(tab) == "Resting with her chicks.")
  tab.click("New nest")
  wait(300ms)
  expect egg_rows(tab) == new_rows and tab.texts(css("#eggs")) == ["3 dry"]
}
