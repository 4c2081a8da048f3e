// The lake's controls, and the page as a whole. Its other tests are in page/.
import test_tabs { BrowserTab, becomes_true, css, wait }

import ./page/helpers {
  carried, egg_rows, expect_whole_notebook, keep_her_off, lake, near_rim, nest_row, new_rows,
  open_lake, pull_out_a_stem, ring_turn, tally,
}

with test_tabs

// The lake's time is read from how long a wake takes to pass, which is nine seconds.
fn tenths_for_a_wake(tab: BrowserTab) -> Int {
  tab.press_in("Send a wake", "enter")
  for tenths in 0..200 {
    if tab.is_enabled("Send a wake") { return tenths }
    wait(100ms)
  }

  panic("the wake hadn't passed after 20 seconds")
}

test "the first pull in README.md goes as it says, on one nest after another" {
  set_time_limit(240s)
  tab = open_lake()
  for _ in 0..3 {
    expect egg_rows(tab) == new_rows and tally(tab)[1] == 4
    tab.point_at(lake, near_rim.x, near_rim.y)
    wait(300ms)
    expect tab.has_text(css("#caption"), "heart")
    tab.pointer_down()
    tab.point_at(lake, 10.0, 10.0)
    expect becomes_true(10s, () => tab.has_text(css("#caption"), "Free, and in your hand"))
    expect carried(tab) >= 1
    tab.pointer_up()
    expect becomes_true(20s, () => tab.texts(css("#patches")) == ["1"])
    tab.click("Undo")
    expect tab.texts(css("#patches")) == ["0"] and tally(tab) == [166, 4, 0, 0]
    tab.click("New nest")
    wait(500ms)
  }
}

test "the nest is painted higher once the lake has risen" {
  set_time_limit(120s)
  tab = open_lake()
  before = nest_row(tab)
  tab.type("Lake depth", "70")
  expect tab.texts(css("output")) == ["70 cm"]
  wait(9s)
  expect 35.0 < before - nest_row(tab) < 90.0
}

test "only one wake passes at a time" {
  set_time_limit(120s)
  tab = open_lake()
  tab.click("Send a wake")
  wait(8s)
  expect tab.is_disabled("Send a wake")
  expect becomes_true(2s, () => tab.is_enabled("Send a wake"))
}

test "fast-forward runs four times as fast, but not while the hand pulls or presses" {
  set_time_limit(240s)
  tab = open_lake()
  tab.click("Fast-forward")
  expect 22 <= tenths_for_a_wake(tab) <= 24
  pull_out_a_stem(tab)
  expect 90 <= tenths_for_a_wake(tab) <= 92
  tab.pointer_up()
  keep_her_off(tab)
  expect 90 <= tenths_for_a_wake(tab) <= 92
  tab.pointer_up()
  expect 22 <= tenths_for_a_wake(tab) <= 24
}

test "a new nest starts whole and in calm water, even in the middle of a pull" {
  set_time_limit(120s)
  tab = open_lake()
  tab.type("Lake depth", "55")
  tab.click("Send a wake")
  pull_out_a_stem(tab)
  tab.press_in("New nest", "enter")
  wait(500ms)
  expect carried(tab) == 0 and tab.value("Lake depth") == "42" and tab.is_enabled("Send a wake")
}

test "a new nest leaves the tool, the switches and the view as they were" {
  set_time_limit(120s)
  tab = open_lake()
  first_view = ring_turn(tab)
  for control in ["Press the rim", "Fast-forward", "Show where stems touch"] { tab.click(control) }
  for _ in 0..5 { tab.press_in(lake, "shift+left") }
  turned_view = ring_turn(tab)
  tab.click("New nest")
  wait(300ms)
  expect tab.attribute("Press the rim", "aria-pressed") == "true"
  expect tab.is_checked("Fast-forward") and tab.is_checked("Show where stems touch")
  expect ring_turn(tab) == turned_view and turned_view != first_view
}

test "the lake doesn't run on while its tab is hidden" {
  set_time_limit(120s)
  tab = open_lake()
  tab.hide()
  wait(60s)
  tab.show()
  wait(300ms)
  expect egg_rows(tab) == new_rows and tally(tab) == [166, 4, 0, 0]
  expect tab.texts(css("#patches")) == ["0"]
}

test "the page fits a phone" {
  set_time_limit(120s)
  tab = open_lake()
  tab.resize(360, 740)
  wait(200ms)
  expect not tab.overflows_horizontally(css("html")) and tab.bounding_box(lake).width == 360.0
}

test "the whole notebook is in sight at 1280 by 800, and says what the red dots are" {
  set_time_limit(120s)
  tab = open_lake()
  tab.resize(1280, 800)
  expect tab.has_text(css(".note"), "the red dots mark that part on the nest")

  // The line that says what she's doing changes its length as she goes through a patch.
  for _ in 0..60 {
    wait(500ms)
    expect_whole_notebook(tab)
    if tab.texts(css("#patches")) != ["0"] { break }
  }

  expect tab.texts(css("#patches")) == ["1"]
}
