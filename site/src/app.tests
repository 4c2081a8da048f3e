import random { Rng }
import test_tabs { BrowserTab, becomes_true, css, open_blank_tab, wait }

import ./camera
import ./space

with test_tabs

const lake = css("#lake")

// In the middle of this row of pixels lies a stem of the near rim, and not one of the floor.
const rim_row = 362.0

// The canvas is 664 by 640 pixels. Ten frames a second is the least at which the lake keeps time.
fn open_lake(has_touch: Bool = false, window: (Int, Int) = (1000, 640)) -> BrowserTab {
  tab = open_blank_tab()
  if has_touch { tab.add_touch_screen() }
  tab.resize(window.0, window.1)
  tab.set_frame_rate(10)
  tab.visit("/")
  wait(500ms)
  tab
}

// The figures for in the nest, adrift, sunk and carried, which always have to come to 170.
fn tally(tab: BrowserTab) -> List<Int> {
  figures = tab.texts(css(".tally dd")).map(text => text.to_int() else panic("that isn't a number"))
  expect figures.size == 4 and figures.sum() == 170
  figures
}

fn carried(tab: BrowserTab) -> Int { tally(tab)[3] }

// The middle one of the rows in which the nest's straw is painted.
fn nest_row(tab: BrowserTab) -> F64 {
  rows = List.filled_by(40, i => 150.0 + 8.0 * F64(i)).filter(y => {
    [290.0, 332.0, rim_row].count(x => is_straw(tab.color_at(lake, x, y))) >= 2
  })

  expect rows.size >= 5
  rows[rows.size / 2]
}

fn is_straw(color: test_tabs.TestColor) -> Bool {
  color.r > color.g > color.b and color.r * 2 > color.b * 3
}

// Stems are long, so this goes past the canvas's edge to get one's tail clear of the nest.
fn pull_out_a_stem(tab: BrowserTab) {
  tab.point_at(lake, 332.0, rim_row)
  tab.pointer_down()
  tab.point_at(lake, 780.0, 120.0)
  wait(3s)
}

test "a stem that's dragged out is carried, and then adrift" {
  set_time_limit(120s)
  tab = open_lake()
  expect tab.texts(css(".tally dt")) == ["In the nest", "Adrift", "Sunk", "Carried"]
  expect carried(tab) == 0
  pull_out_a_stem(tab)
  expect carried(tab) == 1
  adrift = tally(tab)[1]
  tab.pointer_up()
  wait(500ms)
  expect carried(tab) == 0 and tally(tab)[1] == adrift + 1
}

test "the nest is painted higher once the lake has risen" {
  set_time_limit(120s)
  tab = open_lake()
  before = nest_row(tab)
  tab.type("Lake depth", "70")
  expect tab.texts(css("output")) == ["70 cm"]
  wait(9s)
  expect 35.0 < before - nest_row(tab) < 90.0
}

test "an interrupted touch drops the stem, and a second finger doesn't" {
  set_time_limit(120s)
  tab = open_lake(has_touch: true)
  tab.finger_down(lake, 332.0, rim_row)
  tab.finger_move(lake, 780.0, 120.0)
  wait(3s)
  tab.finger_down(lake, 300.0, 350.0, finger: 2)
  tab.finger_up(finger: 2)
  wait(300ms)
  expect carried(tab) == 1
  tab.cancel_touch()
  wait(300ms)
  expect carried(tab) == 0
}

test "only one wake passes at a time" {
  set_time_limit(120s)
  tab = open_lake()
  tab.click("Send a wake")
  wait(8s)
  expect tab.is_disabled("Send a wake")
  expect becomes_true(2s, () => tab.is_enabled("Send a wake"))
}

test "a new nest starts whole and in calm water, even in the middle of a pull" {
  set_time_limit(120s)
  tab = open_lake()
  tab.type("Lake depth", "55")
  tab.click("Send a wake")
  pull_out_a_stem(tab)
  tab.press_in("New nest", "enter")
  wait(500ms)
  expect carried(tab) == 0 and tab.value("Lake depth") == "42" and tab.is_enabled("Send a wake")
}

// How much of the space just above the cup is the white of her neck.
fn white_over_nest(tab: BrowserTab) -> Int {
  List
    .filled_by(30, i => tab.color_at(lake, 240.0 + 6.0 * F64(i), 235.0))
    .count(color => { color.r > 205 and color.b > 185 and color.r - color.b < 30 })
}

test "the grebe sits on the nest, leaves it for a stray, and comes back carrying that" {
  set_time_limit(120s)
  tab = open_lake()
  expect tally(tab) == [166, 4, 0, 0] and white_over_nest(tab) >= 2
  expect becomes_true(8s, () => carried(tab) == 1)
  expect white_over_nest(tab) == 0
  expect becomes_true(8s, () => carried(tab) == 0)
}

test "dragging the water turns the view, and leaves the nest alone" {
  set_time_limit(120s)
  tab = open_lake()
  sun = tab.color_at(lake, 104.0, 52.0)
  expect sun.b > 225 and tab.color_at(lake, 30.0, 500.0).r < 70
  tab.point_at(lake, 30.0, 200.0)
  tab.pointer_down()
  tab.point_at(lake, 330.0, 200.0)
  wait(300ms)
  expect tab.color_at(lake, 104.0, 52.0).b < 215 and tally(tab) == [166, 4, 0, 0]
}

test "the notebook follows her through a patch" {
  set_time_limit(120s)
  tab = open_lake()
  expect tab.texts(css("#patches, #eggs")) == ["0", "3 dry"]
  var errands = tab.texts(css("#errand"))
  for _ in 0..300 {
    wait(100ms)
    errand = tab.texts(css("#errand"))[0]
    if errands.last() != errand { errands.push(errand) }
    if errands.size == 6 { break }
  }

  expect errands == [
    "Sitting on her eggs.",
    "Swimming out for a stray.",
    "Bringing a stem home.",
    "Reaching for the lowest part.",
    "Tucking it in.",
    "Sitting on her eggs.",
  ]
  expect tab.texts(css("#patches")) == ["1"]
}

// How far from the dial's middle a wedge ends. The waterline is at 27.
fn wedge_end(tab: BrowserTab, part: Int) -> F64 {
  points = tab.attribute(css(".dial polygon:nth-of-type({part + 1})"), "points")
    else panic("it has points")
  corner = points.split(' ').list()[1].split(',').list().filter_map(number => number.to_float())
  corner[0].hypot(corner[1])
}

test "the red wedge is the shortest in reach, and the figure beside it is its height" {
  set_time_limit(120s)
  tab = open_lake()
  parts = List.filled_by(16, part => part)
  classes = List.filled_by(
    16,
    part => tab.attribute(css(".dial polygon:nth-of-type({part + 1})"), "class") else "",
  )
  expect parts.filter(part => not classes[part].contains("reachable")) == [2, 6]
  [red] = parts.filter(part => classes[part].contains("lowest")) else panic("just one is red")
  for part in parts.filter(part => part != 2 and part != 6) {
    expect wedge_end(tab, red) <= wedge_end(tab, part)
  }

  centimeters = ((wedge_end(tab, red) - 27.0) / 1.6 * 2.0).round() / 2.0
  expect tab.texts(css("#lowest")) == ["{centimeters.to_fixed(1)} cm high"]
}

// The height in centimeters that the tooltip gives, for a part that's above the water.
fn tip_height(tab: BrowserTab) -> F64 {
  [tip] = tab.texts(css("[role=tooltip]")) else panic("just one tooltip shows")
  tip.cut(' ').0.to_float() else panic("it begins with a height")
}

test "Tab comes to the ring, and shows a part's height" {
  set_time_limit(120s)
  tab = open_lake()
  tab.focus("Fast-forward")
  tab.press("tab")
  wait(400ms)
  expect tab.is_focused(css(".dial polygon:nth-of-type(1)"))
  expect tip_height(tab).is_near((wedge_end(tab, 0) - 27.0) / 1.6, 0.1)
}

test "whatever a mouse can read by resting on it, the keys can too" {
  set_time_limit(120s)
  tab = open_lake()

  // A browser shows a title only to a mouse.
  expect tab.count(css("main title, main [title]")) == 0
  tab.focus("Fast-forward")
  tab.press("tab")
  for step in 1..=16 {
    tab.press("right")
    wait(400ms)
    expect tab.is_focused(css(".dial polygon:nth-of-type({step % 16 + 1})"))
    expect tip_height(tab).is_near((wedge_end(tab, step % 16) - 27.0) / 1.6, 0.1)
  }

  tab.press("left")
  expect tab.is_focused(css(".dial polygon:nth-of-type(16)"))
  tab.press("tab")
  expect tab.is_focused("Show where stems touch") and tab.count(css("[role=tooltip]")) == 0
  tab.hover(css(".dial polygon:nth-of-type(5)"))
  expect tip_height(tab).is_near((wedge_end(tab, 4) - 27.0) / 1.6, 0.1)
}

test "pressing the near rim puts it under water and out of her reach, until it's let go" {
  set_time_limit(120s)
  tab = open_lake()
  near_part = css(".dial polygon:nth-of-type(13)")
  expect tab.bounding_box(near_part).y > tab.bounding_box(css(".dial circle")).y + 60.0
  tab.click("Press the rim")
  tab.point_at(lake, 332.0, 380.0)
  tab.pointer_down()
  wait(1800ms)
  expect wedge_end(tab, 12) < 27.0 and tab.attribute(near_part, "class") == "part-near_hand"
  tab.pointer_up()
  wait(2s)
  expect wedge_end(tab, 12) > 29.0 and tab.count(css(".part-near_hand")) == 0
}

test "a part where a stem is tugged up is drawn at its full height, inside the dial's frame" {
  set_time_limit(120s)
  tab = open_lake()
  tab.point_at(lake, 332.0, rim_row)
  tab.pointer_down()

  // This is over the side of the rim. Above the middle, the stem would swing in over the cup.
  tab.point_at(lake, 460.0, 200.0)
  expect becomes_true(3s, () => {
    List.filled_by(16, part => (wedge_end(tab, part) - 27.0) / 1.6).any(height => height > 25.0)
  })

  frame = tab.bounding_box(css(".dial"))
  for part in 0..16 {
    box = tab.bounding_box(css(".dial polygon:nth-of-type({part + 1})"))
    expect frame.x <= box.x and box.x + box.width <= frame.x + frame.width
    expect frame.y <= box.y and box.y + box.height <= frame.y + frame.height
  }
}

// How many of a grid of points on the nest have a color.
fn samples(tab: BrowserTab, is_wanted: fn(test_tabs.TestColor) -> Bool) -> Int {
  List
    .filled_by(240, i => tab.color_at(lake, 250.0 + 27.0 * F64(i % 6), 315.0 + 2.0 * F64(i / 6)))
    .count(is_wanted)
}

fn is_chain_yellow(color: test_tabs.TestColor) -> Bool {
  color.r > 245 and color.g > 215 and color.b < 110
}

test "pointing at a stem lights its chain, and the caption follows it out of the nest" {
  set_time_limit(120s)
  tab = open_lake()
  expect tab.has_text(css("#caption"), "Drag a stem") and samples(tab, is_chain_yellow) == 0
  tab.point_at(lake, 332.0, rim_row)
  wait(300ms)
  expect tab.has_text(css("#caption"), "In the nest, ") and samples(tab, is_chain_yellow) > 0
  pull_out_a_stem(tab)
  expect tab.has_text(css("#caption"), "Free, and in your hand")
    and samples(tab, is_chain_yellow) == 0
}

test "the switch marks the contacts, and takes them away again" {
  set_time_limit(120s)
  tab = open_lake()
  before = samples(tab, color => color.b > 200)
  tab.click("Show where stems touch")
  wait(200ms)
  expect samples(tab, color => color.b > 200) > before + 10
  tab.click("Show where stems touch")
  wait(200ms)
  expect samples(tab, color => color.b > 200) < before + 5
}

test "the keys can pull a stem out, and it's dropped when the focus moves on" {
  set_time_limit(120s)
  tab = open_lake()
  tab.press_in(lake, "space")
  expect tab.is_visible(css("#keys"))
  for _ in 0..20 { tab.press("right") }
  for _ in 0..20 { tab.press("up") }
  expect becomes_true(4s, () => tab.has_text(css("#caption"), "Free, and in your hand"))
  tab.press("tab")
  wait(300ms)
  expect tab.has_text(css("#caption"), "Drag a stem") and not tab.is_visible(css("#keys"))
}

test "a press by the keys ends on a second Space, on Escape, or on a change of tool" {
  set_time_limit(120s)
  tab = open_lake()
  for ending in ["space", "escape", "tool"] {
    tab.click("Press the rim")
    tab.press_in(lake, "space")
    wait(300ms)
    expect tab.count(css(".part-near_hand")) >= 3
    if ending == "tool" { tab.click("Pull a stem") } else { tab.press(ending) }
    wait(300ms)
    expect tab.count(css(".part-near_hand")) == 0
  }
}

test "stems can still be pulled after a new nest interrupts a turn of the view" {
  set_time_limit(120s)
  tab = open_lake(has_touch: true)
  tab.finger_down(lake, 30.0, 200.0)
  tab.press_in("New nest", "enter")
  tab.finger_up()
  wait(300ms)
  tab.finger_down(lake, 332.0, rim_row, finger: 2)
  wait(250ms + 300ms)
  expect tab.count(css(".part-near_hand")) >= 1
}

test "the page fits a phone" {
  set_time_limit(120s)
  tab = open_lake()
  tab.resize(360, 740)
  wait(200ms)
  expect not tab.overflows_horizontally(css("html")) and tab.bounding_box(lake).width == 360.0
}

test "the dial turns with the view" {
  set_time_limit(120s)
  tab = open_lake()
  first_part = css(".dial polygon:nth-of-type(1)")
  ring = tab.bounding_box(css(".dial circle"))
  expect tab.bounding_box(first_part).x > ring.x + 60.0

  // A quarter turn to the left brings the nest's right-hand side to the front.
  tab.point_at(lake, 300.0, 130.0)
  tab.pointer_down()
  tab.point_at(lake, 38.0, 130.0)
  wait(200ms)
  expect tab.bounding_box(first_part).y > ring.y + 60.0
}

test "the bar is shared out as the figures are" {
  set_time_limit(120s)
  tab = open_lake()
  whole = tab.bounding_box(css(".bar")).width
  expect tally(tab) == [166, 4, 0, 0]
  expect tab.bounding_box(css(".bar .is-nest")).width.is_near(whole * 166.0 / 170.0, 0.5)
  expect tab.bounding_box(css(".bar .is-adrift")).width.is_near(whole * 4.0 / 170.0, 0.5)
}

fn egg_rows(tab: BrowserTab) -> List<Text> { tab.texts(css(".clutch li")) }

const new_rows: List<Text> = [
  "Day 8 of 28, 36.0 °C",
  "Day 6 of 28, 36.0 °C",
  "Day 4 of 28, 36.0 °C",
]

// This presses just beside the nest, on no stem, which leaves the eggs dry.
fn keep_her_off(tab: BrowserTab) {
  tab.click("Press the rim")
  tab.point_at(lake, 565.0, 350.0)
  tab.pointer_down()
}

test "each egg has a row, which follows it as it grows and chills" {
  set_time_limit(240s)
  tab = open_lake()
  expect egg_rows(tab) == new_rows
  keep_her_off(tab)
  wait(32500ms)
  expect egg_rows(tab) == [10, 8, 6].map(day => "Day {day} of 28, 29.5 °C, chilled")
  expect becomes_true(15s, () => tab.texts(css("#errand")) == ["Kept off eggs by your hand."])
}

// The lake's time is read from how long a wake takes to pass, which is nine seconds.
fn tenths_for_a_wake(tab: BrowserTab) -> Int {
  tab.press_in("Send a wake", "enter")
  for tenths in 0..200 {
    if tab.is_enabled("Send a wake") { return tenths }
    wait(100ms)
  }

  panic("the wake hadn't passed after 20 seconds")
}

test "fast-forward runs four times as fast, but not while the hand pulls or presses" {
  set_time_limit(240s)
  tab = open_lake()
  tab.click("Fast-forward")
  expect 22 <= tenths_for_a_wake(tab) <= 24
  pull_out_a_stem(tab)
  expect 90 <= tenths_for_a_wake(tab) <= 92
  tab.pointer_up()
  keep_her_off(tab)
  expect 90 <= tenths_for_a_wake(tab) <= 92
  tab.pointer_up()
  expect 22 <= tenths_for_a_wake(tab) <= 24
}

test "she hatches all three on the page, and a new nest has three new eggs and no chicks" {
  set_time_limit(15m)
  tab = open_lake()
  tab.click("Fast-forward")
  wait(74s)
  expect tab.texts(css("#eggs")) == ["3 dry"] and egg_rows(tab)[0].starts_with("Day 27 of 28, ")
  expect becomes_true(46s, () => tab.texts(css("#eggs")) == ["3 hatched"])
  expect egg_rows(tab) == ["Hatched", "Hatched", "Hatched"]
  expect becomes_true(10s, () => tab.texts(css("#errand")) == ["Resting with her chicks."])
  tab.click("New nest")
  wait(300ms)
  expect egg_rows(tab) == new_rows and tab.texts(css("#eggs")) == ["3 dry"]
}

// Whether a red dot is painted at the middle of a part's outer edge.
fn is_marked(tab: BrowserTab, part: Int) -> Bool {
  height = 42.0 + (wedge_end(tab, part) - 27.0) / 1.6
  place = space.around(22.5.to_radians() * F64(part), 28.0, height)
  pixel = camera.Camera {}.lens(664.0, 640.0, 42.0).project(place)
  List
    .filled_by(9, i => tab.color_at(lake, pixel.x, pixel.y + F64(i - 4)))
    .any(color => { color.r > 205 and 60 < color.g < 85 and color.b < 60 })
}

// The part that's red in the ring, which has to be the only one that's marked.
fn marked_part(tab: BrowserTab) -> Int {
  parts = List.filled_by(16, part => part)
  [red] = parts.filter(part => tab.count(css("#part-{part}.lowest")) == 1) else panic("one is red")
  expect parts.filter(part => is_marked(tab, part)) == [red]
  red
}

test "the ring's red part is marked on the nest, and the mark moves with it" {
  set_time_limit(120s)
  tab = open_lake()
  at_first = marked_part(tab)
  keep_her_off(tab)
  wait(1s)
  expect marked_part(tab) != at_first
}

test "Undo is enabled only once a pull has been let go, and until a new nest" {
  set_time_limit(120s)
  tab = open_lake()
  expect tab.is_disabled("Undo")
  tab.point_at(lake, 30.0, 200.0)
  tab.pointer_down()
  tab.point_at(lake, 50.0, 200.0)
  tab.pointer_up()
  tab.scroll_by(lake, 0.0, -20.0)
  tab.type("Lake depth", "44")
  tab.click("Send a wake")
  wait(300ms)
  expect tab.is_disabled("Undo")

  // The second time, there's already a pull to undo.
  for _ in 0..2 {
    tab.point_at(lake, 332.0, rim_row)
    tab.pointer_down()
    wait(300ms)
    expect tab.is_disabled("Undo")
    tab.pointer_up()
    expect tab.is_enabled("Undo")
  }

  tab.click("New nest")
  expect tab.is_disabled("Undo")
  wait(300ms)
  expect tab.is_disabled("Undo")
}

// The notebook's figures, the ring's shape and a grid of the picture's colors.
fn all_shown(tab: BrowserTab) -> (List<Text>, List<F64>, List<test_tabs.TestColor>) {
  (
    tab.texts(css(".notebook :is(output, #errand, dd, li)")),
    List.filled_by(16, part => wedge_end(tab, part)),
    List.filled_by(100, i => {
      tab.color_at(lake, 60.0 + 60.0 * F64(i % 10), 220.0 + 30.0 * F64(i / 10))
    }),
  )
}

test "the notebook follows an Undo at once, and the same pull then shows the same again" {
  set_time_limit(240s)
  tab = open_lake()
  var endings = List<(List<Text>, List<F64>, List<test_tabs.TestColor>)>()
  for _ in 0..2 {
    pull_out_a_stem(tab)
    tab.pointer_up()
    wait(13s)
    expect tab.texts(css("#patches")) == ["1"] and egg_rows(tab)[0].starts_with("Day 9 of 28")
    endings.push(all_shown(tab))
    tab.click("Undo")
    expect tab.texts(css("#patches")) == ["0"] and egg_rows(tab) == new_rows
    expect tally(tab) == [166, 4, 0, 0] and tab.is_disabled("Undo")
  }

  expect endings[0] == endings[1]
}

test "Undo doesn't bring back the caption of the stem that was pointed at" {
  set_time_limit(120s)
  tab = open_lake()
  tab.point_at(lake, 332.0, rim_row)
  wait(300ms)
  expect tab.has_text(css("#caption"), "In the nest, ")
  tab.pointer_down()
  wait(300ms)
  tab.pointer_up()
  tab.click("Undo")
  expect tab.has_text(css("#caption"), "Drag a stem")
}

test "Undo takes back only the second of two pulls, even with no frame between them" {
  set_time_limit(240s)
  tab = open_lake(has_touch: true)
  tab.finger_down(lake, 332.0, rim_row)
  tab.finger_move(lake, 780.0, 120.0)
  wait(16s)
  patches = tab.texts(css("#patches"))
  expect patches != ["0"]
  tab.finger_up()

  // A finger would wait for a few frames before it took hold.
  pull_out_a_stem(tab)
  tab.pointer_up()
  tab.tap("Undo")
  wait(500ms)
  expect tab.texts(css("#patches")) == patches and egg_rows(tab)[0].starts_with("Day 9 of 28")
  expect tab.is_disabled("Undo")
}

test "Undo takes back a press, and the slider and the wake that came after it" {
  set_time_limit(240s)
  tab = open_lake()
  row = nest_row(tab)
  keep_her_off(tab)
  wait(4s)
  tab.pointer_up()
  tab.type("Lake depth", "70")
  tab.click("Send a wake")
  wait(5s)
  expect egg_rows(tab) != new_rows and row - nest_row(tab) > 20.0

  tab.click("Undo")
  for pause in [200ms, 2s] {
    expect tab.value("Lake depth") == "42" and tab.texts(css("output")) == ["42 cm"]
    expect egg_rows(tab) == new_rows and tab.is_enabled("Send a wake")
    wait(pause)
    expect (row - nest_row(tab)).abs() <= 8.0
  }
}

test "a press that strays above the horizon and comes back is still one press to undo" {
  set_time_limit(120s)
  tab = open_lake()
  tab.click("Press the rim")
  for _ in 0..4 {
    tab.press_in(lake, "shift+up")
    tab.press("-")
  }

  tab.point_at(lake, 332.0, 360.0)
  tab.pointer_down()

  // She warms the eggs again while the hand is off the nest, so that's kept short.
  for (y, time) in [(360.0, 3s), (2.0, 300ms), (360.0, 300ms)] {
    tab.point_at(lake, 332.0, y)
    wait(time)
    expect (tab.count(css(".part-near_hand")) == 0) == (y == 2.0) and egg_rows(tab) != new_rows
  }

  tab.pointer_up()
  tab.click("Undo")
  wait(200ms)
  expect egg_rows(tab) == new_rows
}

test "a rise and a wake that were under way when the hand took hold go on after an Undo" {
  set_time_limit(120s)
  tab = open_lake()
  row = nest_row(tab)
  tab.type("Lake depth", "70")
  tab.click("Send a wake")
  wait(each(0s, 500ms))
  keep_her_off(tab)
  tab.type("Lake depth", "30")
  wait(10s)
  tab.pointer_up()
  expect tab.is_enabled("Send a wake")
  tab.click("Undo")
  wait(8s)
  expect tab.value("Lake depth") == "70" and tab.is_disabled("Send a wake")
  expect row - nest_row(tab) > 35.0
}

fn tab_to(tab: BrowserTab, target: Str, key: Str = "tab") {
  for _ in 0..12 {
    if not tab.is_focused(target) { tab.press(key) }
  }

  expect tab.is_focused(target)
}

test "the keys alone can undo a pull, which leaves the view, the tool and the switches" {
  set_time_limit(120s)
  tab = open_lake()
  tab_to(tab, lake)
  tab.press("space")
  for _ in 0..20 { tab.press("right") }
  for _ in 0..20 { tab.press("up") }
  expect becomes_true(4s, () => tab.has_text(css("#caption"), "Free, and in your hand"))

  // Dropped from up there, it would fall back on the nest.
  for _ in 0..30 { tab.press("down") }
  wait(1s)
  tab.press("space")
  wait(500ms)
  expect tally(tab)[0] < 166

  first_view = tab.attribute(css(".dial g"), "transform")
  for _ in 0..5 { tab.press("shift+left") }
  turned_view = tab.attribute(css(".dial g"), "transform")
  for control in ["Press the rim", "Fast-forward", "Show where stems touch"] {
    tab_to(tab, control)
    tab.press("space")
  }

  tab_to(tab, "Undo", key: "shift+tab")
  tab.press("enter")
  wait(200ms)
  expect tally(tab) == [166, 4, 0, 0] and tab.is_disabled("Undo")
  expect tab.attribute(css(".dial g"), "transform") == turned_view and turned_view != first_view
  expect tab.attribute("Press the rim", "aria-pressed") == "true"
  expect tab.is_checked("Fast-forward") and tab.is_checked("Show where stems touch")

  // The button has gone dead under the focus, and Tab goes on from there.
  tab.press("tab")
  expect tab.is_focused("Fast-forward")
}

fn expect_whole_notebook(tab: BrowserTab) {
  for box in tab.bounding_boxes(css(".notebook > *, .notebook :is(button, label)")) {
    expect box.y >= 0.0 and box.y + box.height <= 800.0 - 12.0 and box.x + box.width <= 1280.0
  }

  expect not tab.overflows_horizontally(css(".notebook, .actions, .actions button"))
}

test "the whole notebook is in sight at 1280 by 800, and says what the red dots are" {
  set_time_limit(120s)
  tab = open_lake()
  tab.resize(1280, 800)
  expect tab.has_text(css(".note"), "the red dots mark that part on the nest")

  // The line that says what she's doing changes its length as she goes through a patch.
  for _ in 0..60 {
    wait(500ms)
    expect_whole_notebook(tab)
    if tab.texts(css("#patches")) != ["0"] { break }
  }

  expect tab.texts(css("#patches")) == ["1"]
}

fn why_no_undo(tab: BrowserTab) -> Text { tab.texts(css("#no-undo")).join("") }

test "once an egg hatches, Undo is disabled and says why, until the next pull" {
  set_time_limit(15m)
  tab = open_lake()
  tab.click("Fast-forward")
  wait(72s)
  tab.click("Fast-forward")
  pull_out_a_stem(tab)
  tab.pointer_up()
  expect tab.is_enabled("Undo") and why_no_undo(tab) == ""
  expect becomes_true(18s, () => egg_rows(tab)[0] == "Hatched")
  expect tab.is_disabled("Undo") and why_no_undo(tab) == "Can't undo: an egg has since hatched."
  tab.resize(1280, 800)
  expect_whole_notebook(tab)

  tab.resize(1000, 640)
  wait(200ms)
  pull_out_a_stem(tab)
  tab.pointer_up()
  expect why_no_undo(tab) == ""
  tab.click("Undo")
  wait(200ms)
  expect tab.texts(css("#eggs")) == ["2 dry, 1 hatched"] and why_no_undo(tab) == ""
}

test "a press that kills the eggs can't be undone, and a new nest takes away the reason" {
  set_time_limit(15m)
  tab = open_lake()
  keep_her_off(tab)
  wait(141s)
  tab.pointer_up()
  expect egg_rows(tab) == ["Dead", "Dead", "Dead"]
  expect tab.is_disabled("Undo") and why_no_undo(tab) == "Can't undo: an egg has since died."
  tab.click("New nest")
  wait(200ms)
  expect tab.is_disabled("Undo") and why_no_undo(tab) == ""
}

// The canvas is 390 by 487 pixels.
fn open_on_phone() -> BrowserTab { open_lake(has_touch: true, window: (390, 800)) }

// Only then does the nest reach the sides of a phone's picture. She may be hiding one of them.
fn is_zoomed_in(tab: BrowserTab) -> Bool {
  [25.0, 365.0].any(x => {
    List.filled_by(30, i => tab.color_at(lake, x, 200.0 + 4.0 * F64(i))).count(is_straw) >= 8
  })
}

// Two fingers land on the nest and spread apart. They're left down.
fn pinch(tab: BrowserTab, lateness: Duration = 0s) {
  tab.finger_down(lake, 170.0, 265.0)
  wait(lateness)
  tab.finger_down(lake, 220.0, 235.0, finger: 2)
  for step in 1..=8 {
    (across, down) = (15.0 * F64(step), 9.0 * F64(step))
    tab.finger_move(lake, 170.0 - across, 265.0 + down)
    tab.finger_move(lake, 220.0 + across, 235.0 - down, finger: 2)
    wait(100ms)
  }
}

test "a pinch on the nest zooms, and Undo still takes back the pull before it" {
  set_time_limit(120s)
  tab = open_on_phone()
  expect tally(tab) == [166, 4, 0, 0] and not is_zoomed_in(tab)
  tab.finger_down(lake, 195.0, 270.0)
  tab.finger_move(lake, 385.0, 400.0)
  wait(1500ms)
  tab.finger_up()

  // The count flickers until the stem has come to rest.
  wait(800ms)
  expect tally(tab) == [165, 5, 0, 0]

  pinch(tab)
  tab.finger_up()
  tab.finger_up(finger: 2)
  expect is_zoomed_in(tab)
  tab.tap("Undo")
  expect tally(tab) == [166, 4, 0, 0]
}

test "a pinch whose second finger is late, or lifts first or last, takes hold of nothing" {
  set_time_limit(120s)
  tab = open_on_phone()
  (tool, lateness, first_up) =
    each(("Pull a stem", 200ms, 1), ("Press the rim", 200ms, 2), ("Press the rim", 250ms, 1))

  tab.tap(tool)
  pinch(tab, lateness: lateness)
  for finger in [first_up, 3 - first_up] {
    expect tab.count(css(".holding, .part-near_hand")) == 0 and tab.is_disabled("Undo")
    expect tab.texts(css("#errand")) == ["Sitting on her eggs."]
    tab.finger_up(finger: finger)
    wait(300ms)
  }

  expect is_zoomed_in(tab) and tab.is_disabled("Undo") and egg_rows(tab) == new_rows
}

test "a second finger that lands too late neither drops the stem nor zooms" {
  set_time_limit(120s)
  tab = open_on_phone()
  pinch(tab, lateness: each(260ms, 1s))
  tab.finger_up(finger: 2)
  wait(300ms)
  expect tab.count(css(".holding")) == 1 and tab.has_text(css("#caption"), "% soaked")
  expect not is_zoomed_in(tab)
}

test "a finger takes the stem that it landed on, though it's far off by the time that it does" {
  set_time_limit(120s)
  tab = open_lake(has_touch: true)
  tab.finger_down(lake, 332.0, rim_row)
  tab.finger_move(lake, 780.0, 120.0)
  wait(300ms)
  expect tab.count(css(".holding")) == 1
  expect becomes_true(3s, () => tab.has_text(css("#caption"), "Free, and in your hand"))
}

test "a tap counts as a pull, and a touch that's interrupted before it takes hold doesn't" {
  set_time_limit(120s)
  tab = open_on_phone()
  for is_tap in [false, true] {
    tab.finger_down(lake, 195.0, 270.0)
    wait(100ms)
    if is_tap { tab.finger_up() } else { tab.cancel_touch() }
    wait(500ms)
    expect tab.count(css(".holding")) == 0 and tab.is_enabled("Undo") == is_tap
  }
}

// It's in the part of a phone's picture that the nest fills, or in the water round that.
fn any_place(edit rng: Rng) -> (F64, F64) {
  (60.0 + 270.0 * rng.float(), 190.0 + 130.0 * rng.float())
}

// Each finger lands anywhere, slides anywhere, and is followed by its pause.
fn any_pinch(tab: BrowserTab, edit rng: Rng, pauses: [Duration]) {
  for finger in [1, 2] {
    (start, end) = (any_place(edit rng), any_place(edit rng))
    tab.finger_down(lake, start.0, start.1, finger: finger)
    tab.finger_move(lake, end.0, end.1, finger: finger)
    wait(pauses[finger - 1])
  }

  first_up = rng.between(1, 2)
  for finger in [first_up, 3 - first_up] { tab.finger_up(finger: finger) }
}

const view_keys: List<Text> = ["+", "-", "shift+left", "shift+right", "shift+up", "shift+down"]

// The notebook's figures and the ring's shape, which don't depend on the view.
fn lake_as_noted(tab: BrowserTab) -> (List<Text>, List<F64>, Bool) {
  (
    tab.texts(css(".notebook :is(#errand, dd, li)")),
    List.filled_by(16, part => wedge_end(tab, part)),
    tab.is_disabled("Undo"),
  )
}

// The same pull or press is made twice from the same lake, and only the second has any looking.
test "however you look around, in a pull or press or after it, the lake and Undo go the same" {
  set_time_limit(480s)
  (seed, tool, is_by_keys) = each(
    (1, "Pull a stem", true),
    (2, "Pull a stem", false),
    (3, "Press the rim", true),
    (4, "Press the rim", false),
  )

  tab = open_on_phone()
  tab.click(tool)
  tab.click("Fast-forward")
  var rng = random.new(seed), runs = List<List<(List<Text>, List<F64>, Bool)>>()
  latenesses = List.filled_by(8, _ => Duration.from_ms(rng.between(0, 250)))
  for is_looking in [false, true] {
    var notes = List<(List<Text>, List<F64>, Bool)>()
    tab.point_at(lake, 195.0, 270.0)
    tab.focus(lake)
    if is_by_keys { tab.press("space") } else { tab.pointer_down() }
    for round, lateness in latenesses {
      if round == 4 {
        if is_by_keys { tab.press("space") } else { tab.pointer_up() }
      }

      // Each wait ends with a frame, so both runs need the same ones to be noted at the same times.
      pauses = [lateness, 300ms - lateness]
      if is_looking {
        tab.press(view_keys[rng.below(view_keys.size)])
        any_pinch(tab, edit rng, pauses)
      } else {
        for pause in pauses { wait(pause) }
      }

      notes.push(lake_as_noted(tab))
    }

    tab.click("Undo")
    runs.push(notes + [lake_as_noted(tab)])
  }

  for round, notes in runs[1] { expect notes == runs[0][round] }
}

type Means = mouse | finger | keys

test "from the lowest view, the mouse, a finger and the keys all press the near rim's top under" {
  set_time_limit(240s)
  tab = open_lake(has_touch: true, window: (1280, 800))
  tab.click("Press the rim")
  for _ in 0..4 { tab.press_in(lake, "shift+up") }
  tab.point_at(lake, 472.0, 404.0)
  match each(Means.mouse, :finger, :keys) {
    :mouse => tab.pointer_down()
    :finger => tab.finger_down(lake, 472.0, 404.0)
    :keys => tab.press("space")
  }

  wait(2s)
  expect wedge_end(tab, 12) < 27.0 and tab.count(css("#part-12.part-near_hand")) == 1
  expect tab.count(css("#part-4.part-near_hand")) == 0
}
