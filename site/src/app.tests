import test_tabs { css, wait }
import ./visit { choose_tray, click_at, color_at, open_page, point_at }

with test_tabs

test "the page opens on a framed tray of fine sand, with coarse sand in a corner" {
  tab = open_page()
  expect color_at(tab, 96, -2).r < 150
  expect color_at(tab, 96, 8).g > 170 and color_at(tab, 184, 8).g < 170
}

test "a larva is drawn where it was set down" {
  tab = open_page()
  choose_tray(tab, "Level sand")
  tab.click("Pause")
  click_at(tab, 50, 90)
  point_at(tab, 150, 20)
  wait(100ms)
  expect color_at(tab, 50, 90).r < 190 and color_at(tab, 90, 50).r > 200
}

test "ants that cross an empty tray are counted, at the chosen rate, and none is caught" {
  (traffic, fewest, most) = each(("Trickle", 2, 4), ("Swarm", 20, 29))
  tab = open_page()
  choose_tray(tab, "Level sand")
  tab.click("Ant door")
  tab.click(traffic)
  click_at(tab, 2, 64)
  tab.click("8×")
  wait(3s)
  entered = tab.texts(css("#caught"))[0].strip_prefix("0 of ")?.to_int() else 0
  expect fewest <= entered <= most
}

test "the header's buttons stay beside the title in a laptop's window, running or paused" {
  set_time_limit(120s)
  tab = open_page()
  for height in [800, 720] {
    tab.resize(1280, height)
    for _ in 0..2 {
      expect tab.bounding_box(css(".desk > header")).height < 40.0
      tab.press("p")
    }
  }
}

test "the page fits a phone" {
  tab = open_page()
  tab.resize(360, 740)
  tab.click(each("Larva", "Scoop"))
  expect not tab.overflows_horizontally(css("html"))
}

test "the page survives a careless visitor" {
  set_time_limit(120s)
  open_page().run_random_steps(60)
}
