import test_tabs { css, open_tab, wait }

with test_tabs

test "the page opens on a framed tray of fine sand, with coarse sand in a corner" {
  tab = open_tab("/")
  wait(100ms)
  canvas = css("#tray")
  cell = tab.bounding_box(canvas).width / 200.0
  expect tab.color_at(canvas, 100.0 * cell, 2.0 * cell).r < 150
  expect tab.color_at(canvas, 100.0 * cell, 12.0 * cell).g > 170
  expect tab.color_at(canvas, 188.0 * cell, 12.0 * cell).g < 170
}
