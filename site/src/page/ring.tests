// The ring that shows the rim's height.
import test_tabs { BrowserTab, becomes_true, css, wait }

import ../camera
import ../space
import ./helpers { grab_rim, keep_her_off, lake, open_lake, wedge, wedge_end, wedge_height }

with test_tabs

// The height in centimeters that the tooltip gives, for a part that's above the water.
fn tip_height(tab: BrowserTab) -> F64 {
  [tip] = tab.texts(css("[role=tooltip]")) else panic("just one tooltip shows")
  tip.cut(' ').0.to_float() else panic("it begins with a height")
}

// Whether a red dot is painted at the middle of a part's outer edge.
fn is_marked(tab: BrowserTab, part: Int) -> Bool {
  height = 42.0 + wedge_height(tab, part)
  place = space.around(22.5.to_radians() * F64(part), 28.0, height)
  pixel = camera.Camera {}.lens(664.0, 640.0, 42.0).project(place)
  List
    .filled_by(9, i => tab.color_at(lake, pixel.x, pixel.y + F64(i - 4)))
    .any(color => { color.r > 205 and 60 < color.g < 85 and color.b < 60 })
}

// The part that's red in the ring, which has to be the only one that's marked.
fn marked_part(tab: BrowserTab) -> Int {
  parts = List.filled_by(16, part => part)
  [red] = parts.filter(part => tab.count(css("#part-{part}.lowest")) == 1) else panic("one is red")
  expect parts.filter(part => is_marked(tab, part)) == [red]
  red
}

test "the red wedge is the shortest in reach, and the figure beside it is its height" {
  set_time_limit(120s)
  tab = open_lake()
  parts = List.filled_by(16, part => part)
  classes = List.filled_by(16, part => tab.attribute(wedge(part), "class") else "")
  expect parts.filter(part => not classes[part].contains("reachable")) == [2, 6]
  [red] = parts.filter(part => classes[part].contains("lowest")) else panic("just one is red")
  for part in parts.filter(part => part != 2 and part != 6) {
    expect wedge_end(tab, red) <= wedge_end(tab, part)
  }

  centimeters = (wedge_height(tab, red) * 2.0).round() / 2.0
  expect tab.texts(css("#lowest")) == ["{centimeters.to_fixed(1)} cm high"]
}

test "the ring's red part is marked on the nest, and the mark moves with it" {
  set_time_limit(120s)
  tab = open_lake()
  at_first = marked_part(tab)
  keep_her_off(tab)
  wait(1s)
  expect marked_part(tab) != at_first
}

test "a part where a stem is tugged up is drawn at its full height, inside the dial's frame" {
  set_time_limit(120s)
  tab = open_lake()
  grab_rim(tab)

  // This is over the side of the rim. Above the middle, the stem would swing in over the cup.
  tab.point_at(lake, 460.0, 200.0)
  expect becomes_true(3s, () => {
    List.filled_by(16, part => wedge_height(tab, part)).any(height => height > 25.0)
  })

  frame = tab.bounding_box(css(".dial"))
  for part in 0..16 {
    box = tab.bounding_box(wedge(part))
    expect frame.x <= box.x and box.x + box.width <= frame.x + frame.width
    expect frame.y <= box.y and box.y + box.height <= frame.y + frame.height
  }
}

test "the dial turns with the view" {
  set_time_limit(120s)
  tab = open_lake()
  first_part = wedge(0)
  ring = tab.bounding_box(css(".dial circle"))
  expect tab.bounding_box(first_part).x > ring.x + 60.0

  // A quarter turn to the left brings the nest's right-hand side to the front.
  tab.point_at(lake, 300.0, 130.0)
  tab.pointer_down()
  tab.point_at(lake, 38.0, 130.0)
  wait(200ms)
  expect tab.bounding_box(first_part).y > ring.y + 60.0
}

test "Tab comes to the ring, and shows a part's height" {
  set_time_limit(120s)
  tab = open_lake()
  tab.focus("Fast-forward")
  tab.press("tab")
  wait(400ms)
  expect tab.is_focused(wedge(0))
  expect tip_height(tab).is_near(wedge_height(tab, 0), 0.1)
}

test "whatever a mouse can read by resting on it, the keys can too" {
  set_time_limit(120s)
  tab = open_lake()

  // A browser shows a title only to a mouse.
  expect tab.count(css("main title, main [title]")) == 0
  tab.focus("Fast-forward")
  tab.press("tab")
  for step in 1..=16 {
    tab.press("right")
    wait(400ms)
    expect tab.is_focused(wedge(step % 16))
    expect tip_height(tab).is_near(wedge_height(tab, step % 16), 0.1)
  }

  tab.press("left")
  expect tab.is_focused(wedge(15))
  tab.press("tab")
  expect tab.is_focused("Show where stems touch") and tab.count(css("[role=tooltip]")) == 0
  tab.hover(wedge(4))
  expect tip_height(tab).is_near(wedge_height(tab, 4), 0.1)
}
