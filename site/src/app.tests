import test_tabs
import ./visit { color_at, open_page }

with test_tabs

test "the page opens on a framed tray of fine sand, with coarse sand in a corner" {
  tab = open_page()
  expect color_at(tab, 96, -2).r < 150
  expect color_at(tab, 96, 8).g > 170 and color_at(tab, 184, 8).g < 170
}
