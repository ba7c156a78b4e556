import test_tabs { css }
import ./visit { color_at, open_page }

with test_tabs

test "the page opens on a framed tray of fine sand, with coarse sand in a corner" {
  tab = open_page()
  expect color_at(tab, 96, -2).r < 150
  expect color_at(tab, 96, 8).g > 170 and color_at(tab, 184, 8).g < 170
}

test "the page fits a phone" {
  tab = open_page()
  tab.resize(360, 740)
  tab.click(each("Larva", "Scoop"))
  expect not tab.overflows_horizontally(css("html"))
}

test "the page survives a careless visitor" {
  set_time_limit(120s)
  open_page().run_random_steps(60)
}
