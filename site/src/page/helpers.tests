// What the page's tests share: opening it, handling the nest, and reading back what it shows.
import test_tabs { BrowserTab, TestColor, becomes_true, css, open_blank_tab, wait }

import ../camera { Pixel }

pub const lake = css("#lake")

// A stem of the near rim is drawn here, and not one of the floor.
pub const near_rim = Pixel { x: 332.0, y: 362.0 }

// Stems are long, so one has to be taken past the canvas's edge to get its tail clear of the nest.
pub const far_off = Pixel { x: 780.0, y: 120.0 }

// These columns of pixels all cross the nest.
const nest_columns = [290.0, 332.0, 362.0]

pub const new_rows: List<Text> = [
  "Day 8 of 28, 36.0 °C",
  "Day 6 of 28, 36.0 °C",
  "Day 4 of 28, 36.0 °C",
]

// Opening the page

// The canvas is 664 by 640 pixels. Ten frames a second is the least at which the lake keeps time.
pub fn open_lake(has_touch: Bool = false, window: (Int, Int) = (1000, 640)) -> BrowserTab {
  tab = open_blank_tab()
  if has_touch { tab.add_touch_screen() }
  tab.resize(window.0, window.1)
  tab.set_frame_rate(10)
  tab.visit("/")
  wait(500ms)
  tab
}

// The canvas is 390 by 487 pixels.
pub fn open_on_phone() -> BrowserTab { open_lake(has_touch: true, window: (390, 800)) }

// Handling the nest

pub fn grab_rim(tab: BrowserTab) {
  tab.point_at(lake, near_rim.x, near_rim.y)
  tab.pointer_down()
}

// The stem is left in the hand.
pub fn pull_out_a_stem(tab: BrowserTab) {
  grab_rim(tab)
  tab.point_at(lake, far_off.x, far_off.y)
  wait(3s)
}

// The picture has to have the focus. The stem is left in the hand.
pub fn pull_out_by_keys(tab: BrowserTab) {
  tab.press("space")
  expect tab.is_visible(css("#keys"))
  for _ in 0..20 { tab.press("right") }
  for _ in 0..20 { tab.press("up") }
  expect becomes_true(4s, () => tab.has_text(css("#caption"), "Free, and in your hand"))
}

// This presses just beside the nest, on no stem, which leaves the eggs dry.
pub fn keep_her_off(tab: BrowserTab) {
  tab.click("Press the rim")
  tab.point_at(lake, 565.0, 350.0)
  tab.pointer_down()
}

pub fn tab_to(tab: BrowserTab, target: Str, key: Str = "tab") {
  for _ in 0..12 {
    if not tab.is_focused(target) { tab.press(key) }
  }

  expect tab.is_focused(target)
}

// Reading the notebook

// The figures for in the nest, adrift, sunk and carried, which always have to come to 170.
pub fn tally(tab: BrowserTab) -> List<Int> {
  figures = tab.texts(css(".tally dd")).map(text => text.to_int() else panic("that isn't a number"))
  expect figures.size == 4 and figures.sum() == 170
  figures
}

pub fn carried(tab: BrowserTab) -> Int { tally(tab)[3] }

pub fn egg_rows(tab: BrowserTab) -> List<Text> { tab.texts(css(".clutch li")) }

pub fn errand(tab: BrowserTab) -> Text { tab.texts(css("#errand"))[0] }

pub fn wedge(part: Int) -> Text { css(".dial polygon:nth-of-type({part + 1})") }

// How far from the dial's middle a wedge ends. The waterline is at 27.
pub fn wedge_end(tab: BrowserTab, part: Int) -> F64 {
  points = tab.attribute(wedge(part), "points") else panic("it has points")
  corner = points.split(' ').list()[1].split(',').list().filter_map(number => number.to_float())
  corner[0].hypot(corner[1])
}

// The height in centimeters that a wedge is drawn to.
pub fn wedge_height(tab: BrowserTab, part: Int) -> F64 { (wedge_end(tab, part) - 27.0) / 1.6 }

// How many parts of the ring are gray for the hand.
pub fn parts_near_hand(tab: BrowserTab) -> Int { tab.count(css(".part-near_hand")) }

// This changes whenever the view turns.
pub fn ring_turn(tab: BrowserTab) -> Text? { tab.attribute(css(".dial g"), "transform") }

// All that the notebook says of the lake. None of it depends on the view.
pub data Notes { figures: List<Text>, ring: List<F64>, can_undo: Bool }

pub fn notes_of(tab: BrowserTab) -> Notes {
  Notes {
    figures: tab.texts(css(".notebook :is(output, #errand, dd, li)")),
    ring: List.filled_by(16, part => wedge_end(tab, part)),
    can_undo: tab.is_enabled("Undo"),
  }
}

pub fn expect_whole_notebook(tab: BrowserTab) {
  for box in tab.bounding_boxes(css(".notebook > *, .notebook :is(button, label)")) {
    expect box.y >= 0.0 and box.y + box.height <= 800.0 - 12.0 and box.x + box.width <= 1280.0
  }

  expect not tab.overflows_horizontally(css(".notebook, .actions, .actions button"))
}

// Reading the picture

pub fn is_straw(color: TestColor) -> Bool {
  color.r > color.g > color.b and color.r * 2 > color.b * 3
}

// The middle one of the rows in which the nest's straw is painted.
pub fn nest_row(tab: BrowserTab) -> F64 {
  rows = List.filled_by(40, i => 150.0 + 8.0 * F64(i)).filter(y => {
    nest_columns.count(x => is_straw(tab.color_at(lake, x, y))) >= 2
  })

  expect rows.size >= 5
  rows[rows.size / 2]
}
