import test_tabs { BrowserTab, css, open_blank_tab, wait }
import ./visit { choose_tray, color_at, figure, hold_at, open_page }

with test_tabs

fn age(tab: BrowserTab) -> Text { tab.texts(css("#age"))[0] }

test "the tray's time passes at the chosen speed, and stops while it's paused" {
  tab = open_page()
  expect age(tab) == "0:22"
  wait(2s)
  expect age(tab) == "0:24"
  tab.click("Pause")
  wait(2s)
  expect age(tab) == "0:24"
  tab.click("8×")
  wait(5s)
  expect age(tab) == "1:04" and tab.is_visible("Pause")
}

test "a hidden tab doesn't catch up when it's shown again" {
  tab = open_page()
  tab.hide()
  wait(1m)
  tab.show()
  wait(200ms)
  expect age(tab) == "0:22"
}

test "sand still slides while the animals are paused" {
  tab = open_page()
  tab.click("Pause")
  tab.click("Coarse sand")
  tab.click("Pinch")
  hold_at(tab, 90, 14, 5s)

  // A pinch is three cells in radius, so sand can only have got this far by sliding.
  expect color_at(tab, 95, 17).g < 150
}

// The first button, and the speed that's pressed.
fn controls(tab: BrowserTab) -> List<Text> {
  tab.texts(css(".pause, [aria-label=Speed] [aria-pressed=true]"))
}

test "the pause and the speed outlast a reload, and so does resuming" {
  set_time_limit(120s)
  tab = open_page()
  expect controls(tab) == ["Pause", "1×"]
  tab.click("8×")
  if each(true, false) { tab.click("Pause") } else { tab.press("p") }
  tab.reload()
  wait(2s)
  expect controls(tab) == ["Resume", "8×"] and age(tab) == "0:22"
  tab.click("Resume")
  wait(2s)
  expect age(tab) == "0:38"
  tab.reload()
  expect controls(tab) == ["Pause", "8×"]
}

test "choosing a speed ends a pause, after a reload too" {
  tab = open_page()
  tab.click("Pause")
  tab.click("3×")
  tab.reload()
  expect controls(tab) == ["Pause", "3×"]
}

test "a tab that's open keeps its own pause and speed until it's reloaded" {
  set_time_limit(120s)
  (tab, other) = (open_page(), open_page())
  tab.click("3×")
  pauses = each(false, true)
  if pauses { tab.click("Pause") }
  wait(2s)
  expect controls(other) == ["Pause", "1×"]
  other.reload()
  expect controls(other) == [if pauses { "Resume" } else { "Pause" }, "3×"]
}

test "pausing one tab doesn't undo the speed that was last chosen in another" {
  set_time_limit(120s)
  (tab, other) = (open_page(), open_page())
  tab.click("3×")
  other.click("Pause")
  expect controls(other) == ["Resume", "1×"] and controls(open_page()) == ["Resume", "3×"]
}

test "a page that can't read what was chosen runs at 1×" {
  tab = open_blank_tab()
  tab.store(:local, "clock", each("\{", `{"speed":"warp","is_paused":true}`))
  tab.visit("/")
  expect controls(tab) == ["Pause", "1×"]
}

test "the controls work while the browser refuses to save them" {
  tab = open_page()
  tab.set_storage_full(true)
  tab.click("3×")
  tab.click("Pause")
  expect controls(tab) == ["Resume", "3×"]
}

test "a tab that has fallen behind stays behind when its pause or its speed is chosen" {
  set_time_limit(120s)
  elsewhere = open_blank_tab(browser: "elsewhere")
  elsewhere.visit("/")
  choose_tray(elsewhere, "Bare tray")
  elsewhere.hide()
  behind = open_page()
  behind.store(:local, "tray", elsewhere.stored(:local, "tray"), is_heard: false)
  behind.click("8×")
  behind.click("Pause")
  wait(2s)
  expect figure(behind, "fine") > 0
  behind.close()
  expect figure(open_page(), "fine") == 0
}
