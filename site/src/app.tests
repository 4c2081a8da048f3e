import test_tabs { css, open_tab, wait }

with test_tabs

const lake = css("#lake")

test "a straw-colored nest is painted on green water" {
  tab = open_tab("/")
  tab.resize(1000, 800)
  wait(200ms)
  water = tab.color_at(lake, 60.0, 600.0)
  expect water.g > water.r + 20
  straws = List.filled_by(20, i => tab.color_at(lake, 400.0 + 10.0 * F64(i), 440.0))
  expect straws.count(color => color.r > color.b + 20) >= 12
}
