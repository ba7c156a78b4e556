import test_tabs { wait }
import ./visit {
  canvas, choose_tray, click_at, color_at, figure, hold_at, open_page, pixels, point_at,
  stored_tray,
}

with test_tabs

test "the grains stay the same in number while the larvae dig" {
  tab = open_page()
  before = (figure(tab, "fine"), figure(tab, "coarse"))
  wait(3s)
  expect (figure(tab, "fine"), figure(tab, "coarse")) == before
}

test "coarse sand pours under the pointer for as long as it's held" {
  tab = open_page()
  (fine, coarse) = (figure(tab, "fine"), figure(tab, "coarse"))
  tab.click("Coarse sand")
  hold_at(tab, 90, 14, 1s)

  // A cup pours a third of 26 grains on each of 201 cells, 31 times.
  poured = figure(tab, "coarse") - coarse
  expect 52_000 < poured < 56_000 and figure(tab, "fine") == fine
  wait(1s)
  expect figure(tab, "coarse") == coarse + poured
  expect color_at(tab, 92, 16).g < 150 and color_at(tab, 60, 14).g > 170
}

test "a quick click pours a little, and a bucket pours more than a pinch" {
  tab = open_page()
  tab.click("Fine sand")
  start = figure(tab, "fine")
  tab.click("Pinch")
  click_at(tab, 90, 30)
  pinched = figure(tab, "fine")
  tab.click("Bucket")
  click_at(tab, 90, 30)
  expect 400 < pinched - start < 500 and 14_000 < figure(tab, "fine") - pinched < 16_000
}

test "the scoop digs down to the boards" {
  tab = open_page()
  before = figure(tab, "fine")
  tab.click("Scoop")
  tab.click("Bucket")
  hold_at(tab, 90, 10, 4s)
  wait(100ms)
  expect figure(tab, "fine") < before and color_at(tab, 88, 7).g < 80
}

test "the brush fills in a hole, and the grains stay the same in number" {
  tab = open_page()
  tab.click("Pause")
  tab.click("Scoop")
  hold_at(tab, 90, 16, 3s)
  before = figure(tab, "fine")
  expect color_at(tab, 86, 12).g < 140
  tab.click("Brush")
  tab.click("Bucket")
  hold_at(tab, 90, 16, 2s)
  expect color_at(tab, 86, 12).g > 160 and figure(tab, "fine") == before
}

test "pouring stops when it's interrupted" {
  tab = open_page()
  tab.click("Fine sand")
  before = figure(tab, "fine")
  if each(true, false) {
    tab.finger_down(canvas(), 300.0, 100.0)
    tab.cancel_touch()
  } else {
    tab.focus(canvas())
    tab.key_down("enter")
    tab.focus("Scoop")
  }

  stopped = figure(tab, "fine")
  wait(500ms)
  expect before < stopped and figure(tab, "fine") == stopped
}

test "pouring stops when the tool is changed, or the window is left, with the button still down" {
  tab = open_page()
  tab.click("Fine sand")
  point_at(tab, 90, 14)
  tab.pointer_down()
  if each(true, false) {
    tab.press("4")
  } else {
    tab.hide()
    tab.show()
  }

  stopped = (figure(tab, "fine"), figure(tab, "coarse"))
  wait(500ms)
  expect (figure(tab, "fine"), figure(tab, "coarse")) == stopped
}

test "a right click sets down no larva, and a held key just one" {
  tab = open_page()
  tab.right_click(canvas())
  expect tab.is_visible("5 of 12")
  tab.focus(canvas())
  tab.key_down("enter")
  for _ in 0..3 { tab.key_repeat("enter") }
  expect tab.is_visible("6 of 12")
}

test "a second finger neither moves nor ends the first one's stream" {
  tab = open_page()
  tab.click("Coarse sand")
  tab.finger_down(canvas(), pixels(tab, 90), pixels(tab, 14))
  tab.finger_down(canvas(), pixels(tab, 20), pixels(tab, 14), finger: 2)
  tab.finger_move(canvas(), pixels(tab, 24), pixels(tab, 14), finger: 2)
  tab.finger_up(finger: 2)
  before = figure(tab, "coarse")
  wait(500ms)
  expect figure(tab, "coarse") > before and color_at(tab, 24, 14).g > 170
}

test "doors open in the nearest wall, close again, and stop at five" {
  tab = open_page()
  tab.click("Ant door")
  for x in [30, 60, 90] { click_at(tab, x, 10) }
  wait(100ms)
  expect figure(tab, "doors") == 5 and color_at(tab, 60, -1).r < 40
  click_at(tab, 120, 10)
  expect tab.is_visible("There can be only 5 doors. Click one to close it.")
  click_at(tab, 60, -1)
  point_at(tab, 120, 100)
  wait(100ms)
  expect figure(tab, "doors") == 4 and color_at(tab, 60, -1).r > 80
}

test "the arrow keys aim, and Enter uses the tool" {
  tab = open_page()
  tab.click("Ant door")
  tab.focus(canvas())
  for key in ["left", "left", "up"] { tab.press(key) }
  tab.press("enter")
  tab.focus("Scoop")
  wait(100ms)
  expect figure(tab, "doors") == 3 and color_at(tab, 88, -1).r < 40
}

test "with Shift held, an arrow key moves the aim one cell and not four" {
  set_time_limit(120s)
  (first, second, x, y) = each(
    ("right", "shift+left", 99.0, 64.0),
    ("left", "shift+right", 93.0, 64.0),
    ("down", "shift+up", 96.0, 67.0),
    ("up", "shift+down", 96.0, 61.0),
  )
  tab = open_page()
  choose_tray(tab, "Bare tray")
  tab.click("Pause")
  tab.focus(canvas())
  for key in [first, second, "enter"] { tab.press(key) }
  tab.hide()
  expect stored_tray(tab).larvae.map(larva => larva.position) == [Vector { x, y }]
}
