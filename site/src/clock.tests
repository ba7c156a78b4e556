import test_tabs { BrowserTab, css, wait }
import ./visit { color_at, hold_at, open_page }

with test_tabs

fn age(tab: BrowserTab) -> Text { tab.texts(css("#age"))[0] }

test "the tray's time passes at the chosen speed, and stops while it's paused" {
  tab = open_page()
  expect age(tab) == "0:22"
  wait(2s)
  expect age(tab) == "0:24"
  tab.click("Pause")
  wait(2s)
  expect age(tab) == "0:24"
  tab.click("8×")
  wait(5s)
  expect age(tab) == "1:04" and tab.is_visible("Pause")
}

test "a hidden tab doesn't catch up when it's shown again" {
  tab = open_page()
  tab.hide()
  wait(1m)
  tab.show()
  wait(200ms)
  expect age(tab) == "0:22"
}

test "sand still slides while the animals are paused" {
  tab = open_page()
  tab.click("Pause")
  tab.click("Coarse sand")
  tab.click("Pinch")
  hold_at(tab, 90, 14, 5s)

  // A pinch is three cells in radius, so sand can only have got this far by sliding.
  expect color_at(tab, 95, 17).g < 150
}
