import test_tabs { BrowserTab, css, open_blank_tab, wait }
import ./life/setup { Setup }
import ./visit { canvas, click_at, color_at, figure, hold_at, open_page, open_paused, choose_tray }

with test_tabs

test "the tray is as it was left after a reload" {
  set_time_limit(120s)
  tab = open_page()
  choose_tray(tab, "Level sand")
  click_at(tab, 40, 90)
  tab.click("Ant door")
  click_at(tab, 60, 2)
  tab.click("Coarse sand")
  hold_at(tab, 150, 30, 1s)
  coarse = figure(tab, "coarse")
  tab.reload()
  wait(200ms)
  expect figure(tab, "coarse") == coarse and figure(tab, "fine") == 192 * 128 * 1100
  expect tab.texts(css(".roster strong")) == ["Ochre"] and figure(tab, "doors") == 1
  expect color_at(tab, 152, 32).g < 150
}

// A page that crashes has no chance to save, so this opens another browser on just what's stored.
fn reopen_as_if_crashed(tab: BrowserTab, browser: Str) -> BrowserTab {
  reopened = open_blank_tab(browser: browser)
  reopened.store(:local, "tray", tab.stored(:local, "tray"))
  reopened.visit("/")
  reopened
}

test "a crash loses no more than the last thirty seconds, however long the visit" {
  set_time_limit(120s)
  tab = open_page()
  choose_tray(tab, "Bare tray")
  tab.set_frame_rate(1)
  tab.click("Fine sand")
  if each(false, true) { tab.click("Pause") }
  for round in 0..3 {
    before = figure(tab, "fine")
    click_at(tab, 40 + 50 * round, 60)
    wait(30s)
    reopened = reopen_as_if_crashed(tab, "after crash {round}")
    expect figure(reopened, "fine") == figure(tab, "fine") and figure(tab, "fine") > before
    reopened.close()
  }
}

// A browser that's killed can lose minutes of the texts that it had accepted, but not its files.
fn reopen_with_texts_lost(tab: BrowserTab, surviving: Text?) -> BrowserTab {
  tab.hide()
  wait(1s)
  tab.store(:local, "tray", surviving, is_heard: false)
  tab.close()
  open_page()
}

test "the last save survives a browser that's killed before it has written it out" {
  set_time_limit(120s)
  tab = open_page()
  wait(2s)
  earlier = tab.stored(:local, "tray")
  choose_tray(tab, "Bare tray")
  expect figure(reopen_with_texts_lost(tab, earlier), "fine") == 0
}

test "whatever a crash leaves of the saved text, the tray comes back as it was last saved" {
  set_time_limit(120s)
  tab = open_page()
  choose_tray(tab, "Crowded house")
  wait(2s)
  earlier = tab.stored(:local, "tray") else panic("the new tray has been saved")
  wait(1500ms)
  reached = tab.texts(css("#age, #fine, .roster strong"))
  reopened = reopen_with_texts_lost(tab, each(none, some(earlier), some(earlier[..999])))
  expect reopened.texts(css("#age, #fine, .roster strong")) == reached
}

test "a tray that's only being watched is saved every thirty seconds too" {
  set_time_limit(120s)
  tab = open_page()
  tab.set_frame_rate(1)
  wait(2s)
  for _ in 0..2 {
    before = tab.stored(:local, "tray")
    wait(30s)
    expect tab.stored(:local, "tray") != before
  }
}

// A phone may kill a hidden tab without another word to it.
test "the tray is saved as soon as its tab is hidden" {
  tab = open_page()
  choose_tray(tab, "Crowded house")
  tab.hide()
  expect reopen_as_if_crashed(tab, "after the kill").is_visible("12 of 12")
}

test "a tab with nothing new leaves alone what it can't compare its tray with" {
  set_time_limit(120s)
  stored: Text? = each(none, `{"columns":"from a later version"}`)
  tab = open_page()
  tab.hide()
  tab.store(:local, "tray", stored)
  wait(1m)
  expect tab.stored(:local, "tray") == stored
}

test "what's done just after a save is kept, even if the page is left before its next frame" {
  set_time_limit(120s)
  tab = open_page()
  tab.set_frame_rate(1)
  tab.hide()
  tab.show()
  choose_tray(tab, "Bare tray")
  tab.reload()
  expect figure(tab, "fine") == 0
}

test "each tool, and the ants' rate, gives the tray something to save without a frame" {
  set_time_limit(120s)
  tab = open_page()
  tab.set_frame_rate(1)
  tab.hide()
  for control in ["Larva", "Ant door", "Swarm", "Scoop"] {
    before = tab.stored(:local, "tray")
    tab.show()
    tab.click(control)
    if control != "Swarm" { tab.press_in(canvas(), "enter") }
    tab.hide()
    expect tab.stored(:local, "tray") != before
  }
}

test "a save that was refused is made up for once there's room" {
  tab = open_page()
  choose_tray(tab, "Bare tray")
  tab.set_storage_full(true)
  tab.hide()
  tab.show()
  tab.set_storage_full(false)
  wait(200ms)
  tab.reload()
  expect figure(tab, "fine") == 0
}

test "a save that was refused as its tab was hidden is made up for as the tab is closed" {
  tab = open_page()
  choose_tray(tab, "Bare tray")
  tab.set_storage_full(true)
  tab.hide()
  tab.set_storage_full(false)
  tab.close()
  expect figure(open_page(), "fine") == 0
}

test "a saved tray that can't be read gives way to a fresh one" {
  tab = open_blank_tab()
  tab.store(:local, "tray", each("\{", `{"columns":[]}`))
  tab.visit("/")
  expect tab.is_visible("5 of 12")
}

test "a saved tray that can't be read is set aside before it's saved over, and the keeper is told" {
  unreadable = `{"columns":"from a later version"}`
  tab = open_blank_tab()
  is_there_at_first = each(true, false)
  if is_there_at_first { tab.store(:local, "tray", unreadable) }
  tab.visit("/")
  if not is_there_at_first { tab.store(:local, "tray", unreadable) }
  tab.set_frame_rate(10)
  wait(2s)
  expect tab.stored_file("tray.unread")?.text() == unreadable
  expect tab.stored(:local, "tray") != unreadable
  expect tab.is_visible("The saved tray couldn't be read, so this one has taken its place.")
}

const warning = "This browser won't save the tray, so it will be lost when you leave."

test "the warning about a save that was refused in a hidden tab is there when the keeper returns" {
  tab = open_page()
  tab.set_storage_full(true)
  tab.hide()
  wait(1m)
  tab.show()
  expect tab.is_visible(warning)
}

test "the warning goes once saving works, and comes back if it fails again" {
  set_time_limit(120s)
  tab = open_page()
  for is_full in [true, false, true] {
    tab.set_storage_full(is_full)
    wait(200ms)
    tab.hide()
    wait(10s)
    tab.show()
    expect tab.is_visible(warning) == is_full
  }
}

test "the keeper is told, just once, if the tray can't be saved" {
  tab = open_page()
  tab.set_storage_full(true)
  tab.hide()
  tab.show()
  expect tab.is_visible(warning)
  tab.click("OK")
  wait(1s)
  tab.hide()
  tab.show()
  expect not tab.is_visible(warning)
}

test "a tray goes on running and saving once it's over 4,294,967,295 ticks old" {
  set_time_limit(120s)
  tab = open_paused(Snapshot { ..Snapshot.of_tray(Setup.riverbank.make(1)), ticks: 4_294_967_290 })
  expect tab.texts(css("#age")) == ["2386092:56"]
  tab.click("1×")
  wait(2s)
  tab.click("Pause")
  click_at(tab, 170, 100)
  expect tab.texts(css("#age")) == ["2386092:58"]
  tab.reload()
  expect tab.texts(css("#age")) == ["2386092:58"] and tab.is_visible("6 of 12")
}
