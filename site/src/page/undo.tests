// The Undo button.
import test_tabs { BrowserTab, TestColor, becomes_true, css, wait }

import ./helpers {
  Notes, egg_rows, expect_whole_notebook, far_off, grab_rim, keep_her_off, lake, near_rim, nest_row,
  new_rows, notes_of, open_lake, open_on_phone, parts_near_hand, pull_out_a_stem, pull_out_by_keys,
  ring_turn, tab_to, tally,
}

with test_tabs

fn why_no_undo(tab: BrowserTab) -> Text { tab.texts(css("#no-undo")).join("") }

// A grid of the picture's colors.
fn picture_of(tab: BrowserTab) -> List<TestColor> {
  List.filled_by(100, i => {
    tab.color_at(lake, 60.0 + 60.0 * F64(i % 10), 220.0 + 30.0 * F64(i / 10))
  })
}

test "Undo is enabled only once a pull has been let go, and until a new nest" {
  set_time_limit(120s)
  tab = open_lake()
  expect tab.is_disabled("Undo")
  tab.point_at(lake, 30.0, 200.0)
  tab.pointer_down()
  tab.point_at(lake, 50.0, 200.0)
  tab.pointer_up()
  tab.scroll_by(lake, 0.0, -20.0)
  tab.type("Lake depth", "44")
  tab.click("Send a wake")
  wait(300ms)
  expect tab.is_disabled("Undo")

  // The second time, there's already a pull to undo.
  for _ in 0..2 {
    grab_rim(tab)
    wait(300ms)
    expect tab.is_disabled("Undo")
    tab.pointer_up()
    expect tab.is_enabled("Undo")
  }

  tab.click("New nest")
  expect tab.is_disabled("Undo")
  wait(300ms)
  expect tab.is_disabled("Undo")
}

test "a tap counts as a pull, and a touch that's interrupted before it takes hold doesn't" {
  set_time_limit(120s)
  tab = open_on_phone()
  for is_tap in [false, true] {
    tab.finger_down(lake, 195.0, 270.0)
    wait(100ms)
    if is_tap { tab.finger_up() } else { tab.cancel_touch() }
    wait(500ms)
    expect tab.count(css(".holding")) == 0 and tab.is_enabled("Undo") == is_tap
  }
}

test "the notebook follows an Undo at once, and the same pull then shows the same again" {
  set_time_limit(240s)
  tab = open_lake()
  var endings = List<(Notes, List<TestColor>)>()
  for _ in 0..2 {
    pull_out_a_stem(tab)
    tab.pointer_up()
    wait(13s)
    expect tab.texts(css("#patches")) == ["1"] and egg_rows(tab)[0].starts_with("Day 9 of 28")
    endings.push((notes_of(tab), picture_of(tab)))
    tab.click("Undo")
    expect tab.texts(css("#patches")) == ["0"] and egg_rows(tab) == new_rows
    expect tally(tab) == [166, 4, 0, 0] and tab.is_disabled("Undo")
  }

  expect endings[0] == endings[1]
}

test "Undo doesn't bring back the caption of the stem that was pointed at" {
  set_time_limit(120s)
  tab = open_lake()
  tab.point_at(lake, near_rim.x, near_rim.y)
  wait(300ms)
  expect tab.has_text(css("#caption"), "In the nest, ")
  tab.pointer_down()
  wait(300ms)
  tab.pointer_up()
  tab.click("Undo")
  expect tab.has_text(css("#caption"), "Drag a stem")
}

test "Undo takes back only the second of two pulls, even with no frame between them" {
  set_time_limit(240s)
  tab = open_lake(has_touch: true)
  tab.finger_down(lake, near_rim.x, near_rim.y)
  tab.finger_move(lake, far_off.x, far_off.y)
  wait(16s)
  patches = tab.texts(css("#patches"))
  expect patches != ["0"]
  tab.finger_up()

  // A finger would wait for a few frames before it took hold.
  pull_out_a_stem(tab)
  tab.pointer_up()
  tab.tap("Undo")
  wait(500ms)
  expect tab.texts(css("#patches")) == patches and egg_rows(tab)[0].starts_with("Day 9 of 28")
  expect tab.is_disabled("Undo")
}

test "Undo takes back a press, and the slider and the wake that came after it" {
  set_time_limit(240s)
  tab = open_lake()
  row = nest_row(tab)
  keep_her_off(tab)
  wait(4s)
  tab.pointer_up()
  tab.type("Lake depth", "70")
  tab.click("Send a wake")
  wait(5s)
  expect egg_rows(tab) != new_rows and row - nest_row(tab) > 20.0

  tab.click("Undo")
  for pause in [200ms, 2s] {
    expect tab.value("Lake depth") == "42" and tab.texts(css("output")) == ["42 cm"]
    expect egg_rows(tab) == new_rows and tab.is_enabled("Send a wake")
    wait(pause)
    expect (row - nest_row(tab)).abs() <= 8.0
  }
}

test "a press that strays above the horizon and comes back is still one press to undo" {
  set_time_limit(120s)
  tab = open_lake()
  tab.click("Press the rim")
  for _ in 0..4 {
    tab.press_in(lake, "shift+up")
    tab.press("-")
  }

  tab.point_at(lake, 332.0, 360.0)
  tab.pointer_down()

  // She warms the eggs again while the hand is off the nest, so that's kept short.
  for (y, time) in [(360.0, 3s), (2.0, 300ms), (360.0, 300ms)] {
    tab.point_at(lake, 332.0, y)
    wait(time)
    expect (parts_near_hand(tab) == 0) == (y == 2.0) and egg_rows(tab) != new_rows
  }

  tab.pointer_up()
  tab.click("Undo")
  wait(200ms)
  expect egg_rows(tab) == new_rows
}

test "a rise and a wake that were under way when the hand took hold go on after an Undo" {
  set_time_limit(120s)
  tab = open_lake()
  row = nest_row(tab)
  tab.type("Lake depth", "70")
  tab.click("Send a wake")
  wait(each(0s, 500ms))
  keep_her_off(tab)
  tab.type("Lake depth", "30")
  wait(10s)
  tab.pointer_up()
  expect tab.is_enabled("Send a wake")
  tab.click("Undo")
  wait(8s)
  expect tab.value("Lake depth") == "70" and tab.is_disabled("Send a wake")
  expect row - nest_row(tab) > 35.0
}

test "the keys alone can undo a pull, which leaves the view, the tool and the switches" {
  set_time_limit(120s)
  tab = open_lake()
  tab_to(tab, lake)
  pull_out_by_keys(tab)

  // Dropped from up there, it would fall back on the nest.
  for _ in 0..30 { tab.press("down") }
  wait(1s)
  tab.press("space")
  wait(500ms)
  expect tally(tab)[0] < 166

  first_view = ring_turn(tab)
  for _ in 0..5 { tab.press("shift+left") }
  turned_view = ring_turn(tab)
  for control in ["Press the rim", "Fast-forward", "Show where stems touch"] {
    tab_to(tab, control)
    tab.press("space")
  }

  tab_to(tab, "Undo", key: "shift+tab")
  tab.press("enter")
  wait(200ms)
  expect tally(tab) == [166, 4, 0, 0] and tab.is_disabled("Undo")
  expect ring_turn(tab) == turned_view and turned_view != first_view
  expect tab.attribute("Press the rim", "aria-pressed") == "true"
  expect tab.is_checked("Fast-forward") and tab.is_checked("Show where stems touch")

  // The button has gone dead under the focus, and Tab goes on from there.
  tab.press("tab")
  expect tab.is_focused("Fast-forward")
}

test "once an egg hatches, Undo is disabled and says why, until the next pull" {
  set_time_limit(15m)
  tab = open_lake()
  tab.click("Fast-forward")
  wait(72s)
  tab.click("Fast-forward")
  pull_out_a_stem(tab)
  tab.pointer_up()
  expect tab.is_enabled("Undo") and why_no_undo(tab) == ""
  expect becomes_true(18s, () => egg_rows(tab)[0] == "Hatched")
  expect tab.is_disabled("Undo") and why_no_undo(tab) == "Can't undo: an egg has since hatched."
  tab.resize(1280, 800)
  expect_whole_notebook(tab)

  tab.resize(1000, 640)
  wait(200ms)
  pull_out_a_stem(tab)
  tab.pointer_up()
  expect why_no_undo(tab) == ""
  tab.click("Undo")
  wait(200ms)
  expect tab.texts(css("#eggs")) == ["2 dry, 1 hatched"] and why_no_undo(tab) == ""
}

test "a press that kills the eggs can't be undone, and a new nest takes away the reason" {
  set_time_limit(15m)
  tab = open_lake()
  keep_her_off(tab)
  wait(141s)
  tab.pointer_up()
  expect egg_rows(tab) == ["Dead", "Dead", "Dead"]
  expect tab.is_disabled("Undo") and why_no_undo(tab) == "Can't undo: an egg has since died."
  tab.click("New nest")
  wait(200ms)
  expect tab.is_disabled("Undo") and why_no_undo(tab) == ""
}
