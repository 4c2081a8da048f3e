// Pulling and pressing, by mouse, touch and keys.
import test_tabs { BrowserTab, TestColor, becomes_true, css, wait }

import ./helpers {
  carried, egg_rows, far_off, grab_rim, lake, near_rim, new_rows, open_lake, open_on_phone,
  parts_near_hand, pull_out_a_stem, pull_out_by_keys, tab_to, tally, wedge, wedge_end,
}

with test_tabs

type Means = mouse | finger | keys

// How many of a grid of points on the nest have a color.
fn samples(tab: BrowserTab, is_wanted: fn(TestColor) -> Bool) -> Int {
  List
    .filled_by(240, i => tab.color_at(lake, 250.0 + 27.0 * F64(i % 6), 315.0 + 2.0 * F64(i / 6)))
    .count(is_wanted)
}

fn is_chain_yellow(color: TestColor) -> Bool { color.r > 245 and color.g > 215 and color.b < 110 }

test "a stem that's dragged out is carried, and then adrift" {
  set_time_limit(120s)
  tab = open_lake()
  expect tab.texts(css(".tally dt")) == ["In the nest", "Adrift", "Sunk", "Carried"]
  expect carried(tab) == 0
  pull_out_a_stem(tab)
  expect carried(tab) == 1
  adrift = tally(tab)[1]
  tab.pointer_up()
  wait(500ms)
  expect carried(tab) == 0 and tally(tab)[1] == adrift + 1
}

test "pointing at a stem lights its chain, and the caption follows it out of the nest" {
  set_time_limit(120s)
  tab = open_lake()
  expect tab.has_text(css("#caption"), "Drag a stem") and samples(tab, is_chain_yellow) == 0
  tab.point_at(lake, near_rim.x, near_rim.y)
  wait(300ms)
  expect tab.has_text(css("#caption"), "In the nest, ") and samples(tab, is_chain_yellow) > 0
  pull_out_a_stem(tab)
  expect tab.has_text(css("#caption"), "Free, and in your hand")
    and samples(tab, is_chain_yellow) == 0
}

test "the switch marks the contacts, and takes them away again" {
  set_time_limit(120s)
  tab = open_lake()
  before = samples(tab, color => color.b > 200)
  tab.click("Show where stems touch")
  wait(200ms)
  expect samples(tab, color => color.b > 200) > before + 10
  tab.click("Show where stems touch")
  wait(200ms)
  expect samples(tab, color => color.b > 200) < before + 5
}

test "pressing the near rim puts it under water and out of her reach, until it's let go" {
  set_time_limit(120s)
  tab = open_lake()
  near_part = wedge(12)
  expect tab.bounding_box(near_part).y > tab.bounding_box(css(".dial circle")).y + 60.0
  tab.click("Press the rim")
  tab.point_at(lake, 332.0, 380.0)
  tab.pointer_down()
  wait(1800ms)
  expect wedge_end(tab, 12) < 27.0 and tab.attribute(near_part, "class") == "part-near_hand"
  tab.pointer_up()
  wait(2s)
  expect wedge_end(tab, 12) > 29.0 and parts_near_hand(tab) == 0
}

test "from the lowest view, the mouse, a finger and the keys all press the near rim's top under" {
  set_time_limit(240s)
  tab = open_lake(has_touch: true, window: (1280, 800))
  tab.click("Press the rim")
  for _ in 0..4 { tab.press_in(lake, "shift+up") }
  tab.point_at(lake, 472.0, 404.0)
  match each(Means.mouse, :finger, :keys) {
    :mouse => tab.pointer_down()
    :finger => tab.finger_down(lake, 472.0, 404.0)
    :keys => tab.press("space")
  }

  wait(2s)
  expect wedge_end(tab, 12) < 27.0 and tab.count(css("#part-12.part-near_hand")) == 1
  expect tab.count(css("#part-4.part-near_hand")) == 0
}

test "the keys can pull a stem out, and it's dropped when the focus moves on" {
  set_time_limit(120s)
  tab = open_lake()
  tab.focus(lake)
  pull_out_by_keys(tab)
  tab.press("tab")
  wait(300ms)
  expect tab.has_text(css("#caption"), "Drag a stem") and not tab.is_visible(css("#keys"))
}

test "a press by the keys ends on a second Space, on Escape, or on a change of tool" {
  set_time_limit(120s)
  tab = open_lake()
  for ending in ["space", "escape", "tool"] {
    tab.click("Press the rim")
    tab.press_in(lake, "space")
    wait(300ms)
    expect parts_near_hand(tab) >= 3
    if ending == "tool" { tab.click("Pull a stem") } else { tab.press(ending) }
    wait(300ms)
    expect parts_near_hand(tab) == 0
  }
}

test "a press by the mouse goes on when the focus moves on" {
  set_time_limit(120s)
  tab = open_lake()
  tab.click("Press the rim")
  grab_rim(tab)
  expect tab.is_focused(lake)
  tab.press("tab")
  wait(300ms)
  expect parts_near_hand(tab) >= 3 and tab.is_disabled("Undo")
}

test "Enter presses the near rim and lets go again, and Ctrl with Space takes hold of nothing" {
  set_time_limit(120s)
  tab = open_lake()
  tab.click("Press the rim")
  tab_to(tab, lake, key: "shift+tab")
  tab.press("ctrl+space")
  wait(300ms)
  expect tab.count(css(".holding")) == 0 and parts_near_hand(tab) == 0 and tab.is_disabled("Undo")

  tab.press("enter")
  wait(300ms)
  expect parts_near_hand(tab) >= 3 and tab.attribute(wedge(12), "class") == "part-near_hand"
  tab.press("enter")
  wait(300ms)
  expect parts_near_hand(tab) == 0 and tab.is_enabled("Undo")
}

test "an interrupted touch drops the stem, and a second finger doesn't" {
  set_time_limit(120s)
  tab = open_lake(has_touch: true)
  tab.finger_down(lake, near_rim.x, near_rim.y)
  tab.finger_move(lake, far_off.x, far_off.y)
  wait(3s)
  tab.finger_down(lake, 300.0, 350.0, finger: 2)
  tab.finger_up(finger: 2)
  wait(300ms)
  expect carried(tab) == 1
  tab.cancel_touch()
  wait(300ms)
  expect carried(tab) == 0
}

test "a finger takes the stem that it landed on, though it's far off by the time that it does" {
  set_time_limit(120s)
  tab = open_lake(has_touch: true)
  tab.finger_down(lake, near_rim.x, near_rim.y)
  tab.finger_move(lake, far_off.x, far_off.y)
  wait(300ms)
  expect tab.count(css(".holding")) == 1
  expect becomes_true(3s, () => tab.has_text(css("#caption"), "Free, and in your hand"))
}

test "a flick that's over within a quarter of a second moves nothing, but counts as a pull" {
  set_time_limit(120s)
  tab = open_on_phone()
  tab.finger_down(lake, 195.0, 270.0)
  tab.finger_move(lake, 385.0, 400.0)
  wait(200ms)
  tab.finger_up()
  wait(1500ms)
  expect tally(tab) == [166, 4, 0, 0] and egg_rows(tab) == new_rows and tab.is_enabled("Undo")
}

test "stems can still be pulled after a new nest interrupts a turn of the view" {
  set_time_limit(120s)
  tab = open_lake(has_touch: true)
  tab.finger_down(lake, 30.0, 200.0)
  tab.press_in("New nest", "enter")
  tab.finger_up()
  wait(300ms)
  tab.finger_down(lake, near_rim.x, near_rim.y, finger: 2)
  wait(250ms + 300ms)
  expect parts_near_hand(tab) >= 1
}
