// A finger on the tray uses the tool, so there has to be somewhere else to scroll from.
import test_tabs { BrowserTab, css }
import ./visit { canvas, figure, open_phone }

with test_tabs

fn center_tray(tab: BrowserTab, window_height: Int) {
  tray = tab.bounding_box(canvas())
  tab.scroll_by(css("h1"), 0.0, tray.y + (tray.height - F64(window_height)) / 2.0)
}

// Slides a finger down from a point of the window, and returns how far the page went with it.
fn swipe(tab: BrowserTab, x: F64, y: F64, down: F64) -> F64 {
  desk = css(".desk")
  before = tab.bounding_box(desk)
  tab.finger_down(desk, x - before.x, y - before.y)
  tab.finger_move(desk, x - before.x, y + down - before.y)
  tab.finger_up()
  tab.bounding_box(desk).y - before.y
}

test "a phone held sideways shows the whole tray, scrolls from beside it, and pours on it" {
  set_time_limit(120s)
  (width, height) = each((844, 390), (667, 375), (915, 412), (568, 320))
  (across, middle) = (F64(width), F64(height) / 2.0)
  tab = open_phone(width, height)
  tab.tap("Fine sand")
  center_tray(tab, height)
  tray = tab.bounding_box(canvas())
  expect tray.y >= 0.0 and tray.y + tray.height <= F64(height)
  before = figure(tab, "fine")
  tab.finger_down(canvas(), 50.0, 200.0)
  tab.finger_move(canvas(), 300.0, 50.0)
  tab.finger_up()
  expect figure(tab, "fine") > before and tab.bounding_box(canvas()) == tray

  tab.press("1")
  expect swipe(tab, 2.0, middle, -80.0) < -40.0 and swipe(tab, across - 2.0, middle, 80.0) > 40.0
  expect tab.is_visible("5 of 12")
}

test "a swipe that begins however near beside the tray scrolls, and a tap on its edge is on it" {
  set_time_limit(120s)
  (width, height) = each((568, 320), (390, 600))
  tab = open_phone(width, height)
  center_tray(tab, height)
  (tray, middle) = (tab.bounding_box(canvas()), F64(height) / 2.0)
  for gap in [2.0, 8.0] {
    expect swipe(tab, tray.x - gap, middle, -80.0) < -40.0
    expect swipe(tab, tray.x + tray.width + gap, middle, 80.0) > 40.0
  }

  expect tab.is_visible("5 of 12")
  tab.finger_down(canvas(), 2.0, 100.0)
  tab.finger_up()
  expect tab.is_visible("6 of 12")
}

// This is in pixels.
const fingertip = 44.0

test "in a window of any shape, the whole tray fits, and leaves room for a finger to scroll" {
  set_time_limit(120s)
  width = 320 + 60 * each(0..19)
  tab = open_phone(width, 240)
  for height in 240..=960 by 40 {
    tab.resize(width, height)
    tray = tab.bounding_box(canvas())
    beside = max(tray.x, F64(width) - tray.x - tray.width)

    // However it's scrolled, there's this much either above the tray or below it.
    beyond = (F64(height) - tray.height) / 2.0
    expect beyond >= 0.0 and max(beside, beyond) >= fingertip
    expect (tray.width / tray.height).is_near(200.0 / 136.0, 0.01)
  }
}
