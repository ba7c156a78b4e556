// Lifting and carrying on the page, by mouse, finger and keys.
import test_tabs { BrowserTab, css, wait }
import ./samples { about_to_emerge, at, moss_in_wait, tray_of, with_ants }
import ./visit {
  canvas, click_at, color_at, is_empty_handed, is_holding, notes, open_with_tweezers, pixels,
  point_at, saved_tray,
}

with test_tabs

type Way = clicks | drag | taps | finger_drag | keys

fn carry_moss(tab: BrowserTab, way: Way) {
  match way {
    :clicks => for x in [60, 140] { click_at(tab, x, 64) }
    :drag => {
      point_at(tab, 60, 64)
      tab.pointer_down()
      point_at(tab, 140, 64)
      tab.pointer_up()
    }
    // A finger wobbles as it taps.
    :taps => for x in [60, 140] {
      tab.finger_down(canvas(), pixels(tab, x) - 4.0, pixels(tab, 64))
      tab.finger_move(canvas(), pixels(tab, x), pixels(tab, 64))
      tab.finger_up()
    }
    :finger_drag => {
      tab.finger_down(canvas(), pixels(tab, 60), pixels(tab, 64))
      tab.finger_move(canvas(), pixels(tab, 140), pixels(tab, 64))
      tab.finger_up()
    }
    :keys => {
      tab.focus(canvas())
      for (key, times) in [("left", 9), ("enter", 1), ("right", 20), ("enter", 1)] {
        for _ in 0..times { tab.press(key) }
      }
    }
  }
}

test "by mouse, finger or keys, a larva is carried while paused, and nothing else changes" {
  set_time_limit(120s)
  before = moss_in_wait(3)
  tab = open_with_tweezers(before)
  carry_moss(tab, each(Way.clicks, :drag, :taps, :finger_drag, :keys))
  expect tab.texts(css(".larva")) == ["Moss Looking for a spot"] and is_empty_handed(tab)
  expect tab.count(css(".meals .eaten")) == 3 and tab.count(css(".gauge[aria-valuenow='0']")) == 2
  expect notes(tab) == ["0:00 Moss was set down.", "0:00 Moss was lifted out of its pit."]
  after = saved_tray(tab)
  expect after.sand.bed.columns == before.sand.bed.columns and after.edits == 2
  expect after.larvae[0].position.distance_to(at(140, 64)) < 0.3
  expect after.larvae[0].travels.distance == before.larvae[0].travels.distance
}

test "a ring shows which animal a click will lift, and what's held is drawn at the aim" {
  set_time_limit(120s)
  tab = open_with_tweezers(with_ants(moss_in_wait(0), [at(68, 64)]))
  (aim, name, ringed, other) = each((65, "an ant", 68, 60), (63, "Moss", 60, 68))
  point_at(tab, aim, 64)
  wait(100ms)
  expect color_at(tab, ringed, 68).b > color_at(tab, ringed, 68).r
  expect color_at(tab, other, 68).b < color_at(tab, other, 68).r
  click_at(tab, aim, 64)
  expect is_holding(tab, name) and tab.is_visible("1 of 12")
  expect tab.texts(css(".activity")).has("In the tweezers") == (name == "Moss")

  // It stays there when the pointer leaves.
  point_at(tab, 150, 30)
  tab.hover("Guide")
  wait(100ms)
  expect color_at(tab, 150, 30).g < 150 and color_at(tab, 140, 30).g > 170
}

test "a click lifts nothing that's seven cells off, and says why if the nearest can't be lifted" {
  set_time_limit(120s)
  var eating = moss_in_wait(0).larvae[0]
  expect eating.try_catch(eating.position)
  (larva, why) = each((eating, "eating"), (about_to_emerge(0, "Moss"), "in its cocoon"))
  (x, y) = (larva.position.x.round().to_int_clamped(), larva.position.y.round().to_int_clamped())
  tray = tray_of(moss_in_wait(0).sand, [larva])
  tab = open_with_tweezers(with_ants(tray, [at(x + 7, y)]))
  refusal = "Moss is {why}, and can't be lifted."
  click_at(tab, x + 14, y)
  expect is_empty_handed(tab) and not tab.is_visible(refusal)
  click_at(tab, x + 2, y)
  expect is_empty_handed(tab) and tab.is_visible(refusal) and notes(tab).is_empty()
}

type Return = escape | other_tool | reload

test "Escape, another tool or a reload puts what's held back where it came from" {
  set_time_limit(120s)
  before = with_ants(moss_in_wait(0), [at(120, 30)])
  (x, y, name) = each((60, 64, "Moss"), (120, 30, "an ant"))
  tab = open_with_tweezers(before)
  click_at(tab, x, y)
  point_at(tab, 170, 100)
  tab.click("Tweezers")
  expect is_holding(tab, name)
  match each(Return.escape, :other_tool, :reload) {
    :escape => tab.press("escape")
    :other_tool => tab.click("Brush")
    :reload => tab.reload()
  }

  expect is_empty_handed(tab) and tab.is_visible("1 of 12")
  expect notes(tab).has("0:00 Moss was lifted out of its pit.") == (name == "Moss")
  after = saved_tray(tab)
  expect after.colony == before.colony and after.larvae.map(it => it.position) == [at(60, 64)]
  expect (after.larvae[0].pit() is none) == (name == "Moss")
}

test "a drag that's interrupted keeps its larva, and a second finger doesn't take it" {
  set_time_limit(120s)
  tab = open_with_tweezers(moss_in_wait(0))
  tab.finger_down(canvas(), pixels(tab, 60), pixels(tab, 64))
  tab.finger_move(canvas(), pixels(tab, 100), pixels(tab, 64))
  tab.finger_down(canvas(), pixels(tab, 20), pixels(tab, 20), finger: 2)
  tab.finger_up(finger: 2)
  tab.cancel_touch()
  expect is_holding(tab, "Moss")
  click_at(tab, 140, 64)
  expect is_empty_handed(tab)
}

test "the hint says what's held, and where it can go" {
  set_time_limit(120s)
  (x, y, advice) = each(
    (60, 64, "You're holding Moss. Click the sand or the jar to set it down."),
    (120, 30, "You're holding an ant. Click the sand to set it down."),
  )
  tab = open_with_tweezers(with_ants(moss_in_wait(0), [at(120, 30)]))
  click_at(tab, x, y)
  expect tab.texts(css(".hint")) == ["{advice} Escape or another tool puts it back."]
}

test "lifting an ant and setting it down is two changes, and writes no note" {
  set_time_limit(120s)
  tab = open_with_tweezers(with_ants(moss_in_wait(0), [at(120, 30)]))
  click_at(tab, 120, 30)
  click_at(tab, 150, 100)
  expect is_empty_handed(tab) and notes(tab).is_empty() and saved_tray(tab).edits == 2
}

test "a drag that ends beyond the frame sets the larva down at the tray's edge" {
  set_time_limit(120s)
  tab = open_with_tweezers(moss_in_wait(0))
  point_at(tab, 60, 64)
  tab.pointer_down()
  tab.point_at(canvas(), tab.bounding_box(canvas()).width + 100.0, pixels(tab, 64))
  tab.pointer_up()
  [moss] = saved_tray(tab).larvae else panic("it's on the sand")
  expect is_empty_handed(tab) and moss.position.x == 189.0 and moss.position.y.is_near(64.0, 0.3)
}
