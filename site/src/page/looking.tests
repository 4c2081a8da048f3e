// Turning and zooming the view, which never changes the lake or what Undo would take back.
import random { Rng }
import test_tabs { BrowserTab, TestColor, css, wait }

import ./helpers {
  Notes, egg_rows, errand, is_straw, lake, new_rows, notes_of, open_lake, open_on_phone, tally,
}

with test_tabs

const view_keys: List<Text> = ["+", "-", "shift+left", "shift+right", "shift+up", "shift+down"]

// Only then does the nest reach the sides of a phone's picture. She may be hiding one of them.
fn is_zoomed_in(tab: BrowserTab) -> Bool {
  [25.0, 365.0].any(x => {
    List.filled_by(30, i => tab.color_at(lake, x, 200.0 + 4.0 * F64(i))).count(is_straw) >= 8
  })
}

// How many of a grid of points over the picture show the nest's straw.
fn nest_size(tab: BrowserTab) -> Int {
  List
    .filled_by(300, i => tab.color_at(lake, 47.0 + 30.0 * F64(i % 20), 220.0 + 22.0 * F64(i / 20)))
    .count(is_straw)
}

// A column of colors through the treetops. They stand still, as the nest and the reeds don't, so
// this tells exactly whether the view is the same.
fn treetops(tab: BrowserTab) -> List<TestColor> {
  List.filled_by(20, i => tab.color_at(lake, 330.0, 78.0 + F64(i)))
}

// Two fingers land on the nest and spread apart. They're left down.
fn pinch(tab: BrowserTab, lateness: Duration = 0s) {
  tab.finger_down(lake, 170.0, 265.0)
  wait(lateness)
  tab.finger_down(lake, 220.0, 235.0, finger: 2)
  for step in 1..=8 {
    (across, down) = (15.0 * F64(step), 9.0 * F64(step))
    tab.finger_move(lake, 170.0 - across, 265.0 + down)
    tab.finger_move(lake, 220.0 + across, 235.0 - down, finger: 2)
    wait(100ms)
  }
}

// It's in the part of a phone's picture that the nest fills, or in the water round that.
fn any_place(edit rng: Rng) -> (F64, F64) {
  (60.0 + 270.0 * rng.float(), 190.0 + 130.0 * rng.float())
}

// Each finger lands anywhere, slides anywhere, and is followed by its pause.
fn any_pinch(tab: BrowserTab, edit rng: Rng, pauses: [Duration]) {
  for finger in [1, 2] {
    (start, end) = (any_place(edit rng), any_place(edit rng))
    tab.finger_down(lake, start.0, start.1, finger: finger)
    tab.finger_move(lake, end.0, end.1, finger: finger)
    wait(pauses[finger - 1])
  }

  first_up = rng.between(1, 2)
  for finger in [first_up, 3 - first_up] { tab.finger_up(finger: finger) }
}

test "dragging the water turns the view, and leaves the nest alone" {
  set_time_limit(120s)
  tab = open_lake()
  sun = tab.color_at(lake, 104.0, 52.0)
  expect sun.b > 225 and tab.color_at(lake, 30.0, 500.0).r < 70
  tab.point_at(lake, 30.0, 200.0)
  tab.pointer_down()
  tab.point_at(lake, 330.0, 200.0)
  wait(300ms)
  expect tab.color_at(lake, 104.0, 52.0).b < 215 and tally(tab) == [166, 4, 0, 0]
}

test "the wheel and the keys zoom in and back out, and leave nothing to undo" {
  set_time_limit(120s)
  tab = open_lake()
  (first_size, first_trees) = (nest_size(tab), treetops(tab))
  way = each("wheel", "=", "+")
  for is_in in [true, false] {
    if way == "wheel" {
      tab.scroll_by(lake, 0.0, if is_in { -300.0 } else { 300.0 })
    } else {
      for _ in 0..3 {
        tab.press_in(lake, if is_in { way } else { "-" })
      }
    }

    wait(100ms)
    expect (3 * nest_size(tab) > 4 * first_size) == is_in
    expect (treetops(tab) == first_trees) == not is_in
    expect tab.is_disabled("Undo")
  }
}

test "a pinch on the nest zooms, and Undo still takes back the pull before it" {
  set_time_limit(120s)
  tab = open_on_phone()
  expect tally(tab) == [166, 4, 0, 0] and not is_zoomed_in(tab)
  tab.finger_down(lake, 195.0, 270.0)
  tab.finger_move(lake, 385.0, 400.0)
  wait(1500ms)
  tab.finger_up()

  // The count flickers until the stem has come to rest.
  wait(800ms)
  expect tally(tab) == [165, 5, 0, 0]

  pinch(tab)
  tab.finger_up()
  tab.finger_up(finger: 2)
  expect is_zoomed_in(tab)
  tab.tap("Undo")
  expect tally(tab) == [166, 4, 0, 0]
}

test "a pinch whose second finger is late, or lifts first or last, takes hold of nothing" {
  set_time_limit(120s)
  tab = open_on_phone()
  (tool, lateness, first_up) =
    each(("Pull a stem", 200ms, 1), ("Press the rim", 200ms, 2), ("Press the rim", 250ms, 1))

  tab.tap(tool)
  pinch(tab, lateness: lateness)
  for finger in [first_up, 3 - first_up] {
    expect tab.count(css(".holding, .part-near_hand")) == 0 and tab.is_disabled("Undo")
    expect errand(tab) == "Sitting on her eggs."
    tab.finger_up(finger: finger)
    wait(300ms)
  }

  expect is_zoomed_in(tab) and tab.is_disabled("Undo") and egg_rows(tab) == new_rows
}

test "a second finger that lands too late neither drops the stem nor zooms" {
  set_time_limit(120s)
  tab = open_on_phone()
  pinch(tab, lateness: each(260ms, 1s))
  tab.finger_up(finger: 2)
  wait(300ms)
  expect tab.count(css(".holding")) == 1 and tab.has_text(css("#caption"), "% soaked")
  expect not is_zoomed_in(tab)
}

// The same pull or press is made twice from the same lake, and only the second has any looking.
test "however you look around, in a pull or press or after it, the lake and Undo go the same" {
  set_time_limit(480s)
  (seed, tool, is_by_keys) = each(
    (1, "Pull a stem", true),
    (2, "Pull a stem", false),
    (3, "Press the rim", true),
    (4, "Press the rim", false),
  )

  tab = open_on_phone()
  tab.click(tool)
  tab.click("Fast-forward")
  var rng = random.new(seed), runs = List<List<Notes>>()
  latenesses = List.filled_by(8, _ => Duration.from_ms(rng.between(0, 250)))
  for is_looking in [false, true] {
    var notes = List<Notes>()
    tab.point_at(lake, 195.0, 270.0)
    tab.focus(lake)
    if is_by_keys { tab.press("space") } else { tab.pointer_down() }
    for round, lateness in latenesses {
      if round == 4 {
        if is_by_keys { tab.press("space") } else { tab.pointer_up() }
      }

      // Each wait ends with a frame, so both runs need the same ones to be noted at the same times.
      pauses = [lateness, 300ms - lateness]
      if is_looking {
        tab.press(view_keys[rng.below(view_keys.size)])
        any_pinch(tab, edit rng, pauses)
      } else {
        for pause in pauses { wait(pause) }
      }

      notes.push(notes_of(tab))
    }

    tab.click("Undo")
    runs.push(notes + [notes_of(tab)])
  }

  for round, notes in runs[1] { expect notes == runs[0][round] }
}
