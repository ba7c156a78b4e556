// Two windows or tabs that share the tray.
import json
import test_tabs { BrowserTab, becomes_true, css, open_blank_tab, wait }
import ./life/pace { clock_face }
import ./life/setup { Setup }
import ./life/snapshot { Snapshot }
import ./samples { moss_in_wait }
import ./visit {
  choose_tray, click_at, figure, is_empty_handed, is_holding, open_page, open_paused,
  open_with_tweezers, store_tray,
}

with test_tabs

test "closing a forgotten tab doesn't overwrite the tray that's in use" {
  set_time_limit(120s)
  forgotten = open_page()
  forgotten.hide()
  tab = open_page()
  choose_tray(tab, "Bare tray")
  tab.close()
  wait(40s)
  forgotten.close()
  expect figure(open_page(), "fine") == 0
}

test "a tab that opens in the background, and is never looked at, doesn't overwrite it either" {
  set_time_limit(120s)
  tab = open_page()
  unseen = open_blank_tab()
  unseen.hide()
  unseen.visit("/")
  choose_tray(tab, "Bare tray")
  tab.close()
  wait(40s)
  expect unseen.texts(css("#age")) == ["0:00"]
  unseen.close()
  expect figure(open_page(), "fine") == 0
}

test "a forgotten tab that's looked at again shows the tray that's in use, and leaves that saved" {
  set_time_limit(120s)
  forgotten = open_page()
  forgotten.hide()
  tab = open_page()
  choose_tray(tab, "Bare tray")
  tab.close()
  forgotten.show()
  wait(300ms)
  expect figure(forgotten, "fine") == 0
  forgotten.close()
  expect figure(open_page(), "fine") == 0
}

test "a tab that was frozen, and heard nothing, takes up the newer tray as it's shown" {
  set_time_limit(120s)
  elsewhere = open_blank_tab(browser: "elsewhere")
  elsewhere.visit("/")
  choose_tray(elsewhere, "Bare tray")
  elsewhere.hide()
  frozen = open_page()
  frozen.hide()
  frozen.store(:local, "tray", elsewhere.stored(:local, "tray"), is_heard: false)
  frozen.show()
  expect figure(frozen, "fine") == 0
}

test "two windows that are both in use keep one tray, with all that was done in each" {
  set_time_limit(120s)
  windows = [open_page(), open_page()]
  choose_tray(windows[0], "Bare tray")
  for turn in 1..=4 {
    wait(2s)
    click_at(windows[turn % 2], 30 * turn, 60)
  }

  windows[0].close()
  windows[1].close()
  expect open_page().texts(css(".roster strong")) == ["Ochre", "Mica", "Sirocco", "Pebble"]
}

test "of two windows that are only being watched, the one that has run further is kept" {
  set_time_limit(120s)
  (slow, fast) = (open_page(), open_page())
  fast.click("8×")
  wait(2s)
  fast.click("Pause")
  reached = fast.texts(css("#age"))
  for window in each([slow, fast], [fast, slow]) { window.close() }
  expect open_page().texts(css("#age")) == reached
}

test "the field notes are kept with the tray, for a reload and for another tab" {
  set_time_limit(120s)
  other = open_page()
  other.hide()
  tab = open_page()
  tab.click("8×")
  wait(2s)
  tab.click("Pause")
  notes = tab.texts(css(".journal li"))
  expect notes.size > 1
  tab.reload()
  expect tab.texts(css(".journal li")) == notes
  other.show()
  expect other.texts(css(".journal li")) == notes
}

test "another window finds a held larva where it was, and its own change empties the tweezers" {
  set_time_limit(120s)
  tab = open_with_tweezers(moss_in_wait(0))
  other = open_page()
  click_at(tab, 60, 64)
  wait(2s)
  expect is_holding(tab, "Moss") and other.texts(css(".larva")) == ["Moss Looking for a spot"]
  click_at(other, 150, 30)
  expect becomes_true(3s, () => is_empty_handed(tab))
  expect tab.texts(css(".roster strong")) == ["Moss", "Pumice"]
}

const notice = "This tray was replaced by the one in another window."

// Both are paused, and the second has run on at 8× for this long without saving.
fn open_behind_and_ahead(time: Duration) -> (BrowserTab, BrowserTab) {
  behind = open_paused(Snapshot.of_tray(Setup.riverbank.make(1)))
  ahead = open_page()
  wait(1s)
  ahead.click("8×")
  wait(time)
  ahead.click("Pause")
  (behind, ahead)
}

fn figures(tab: BrowserTab) -> List<Text> { tab.texts(css("#age, #caught, .roster strong")) }

test "clicks that do nothing in a paused window don't turn back another that has run on" {
  set_time_limit(120s)
  (behind, ahead) = open_behind_and_ahead(20s)
  reached = figures(ahead)
  expect figures(behind)[0] == "0:22" and reached[0] == "3:02"
  behind.click("Tweezers")
  click_at(behind, 180, 120)
  behind.click("Steady")
  wait(2s)
  expect figures(ahead) == reached and not ahead.is_visible(notice)
  ahead.reload()
  expect figures(ahead) == reached
}

test "a real change turns back a window that has run on, and just that window says so" {
  set_time_limit(120s)
  has_run_on = each(true, false)
  (behind, ahead) = open_behind_and_ahead(if has_run_on { 20s } else { 0s })
  click_at(behind, 180, 120)
  wait(2s)
  expect figures(ahead) == figures(behind) and figures(ahead)[0] == "0:22"
  expect ahead.is_visible("6 of 12")
  expect ahead.is_visible(notice) == has_run_on and not behind.is_visible(notice)
}

fn level_sand(edits: Int, ticks: Size) -> Snapshot {
  Snapshot { ..Snapshot.of_tray(Setup.level.make(1)), edits, ticks }
}

// Has another window save a tray, and returns how many notices of that now show.
fn notices_after(tab: BrowserTab, saved: Snapshot) -> Int {
  store_tray(tab, saved)
  wait(1s)
  expect figures(tab)[0] == clock_face(saved.ticks)
  tab.count(css(".toast"), showing: notice)
}

test "the notice is for over five seconds, isn't doubled, and stays until it's dismissed" {
  set_time_limit(120s)
  tab = open_paused(level_sand(0, 3000))
  tab.set_frame_rate(1)
  expect notices_after(tab, level_sand(1, 9000)) == 0
  expect notices_after(tab, level_sand(2, 8850)) == 0
  expect notices_after(tab, level_sand(3, 8699)) == 1
  expect notices_after(tab, level_sand(4, 3000)) == 1
  wait(1m)
  expect notices_after(tab, level_sand(5, 9000)) == 1
  tab.click(each("OK", "Dismiss"))
  expect notices_after(tab, level_sand(6, 9000)) == 0
  expect notices_after(tab, level_sand(7, 0)) == 1
}

test "going back to the spare after a crash isn't blamed on another window" {
  set_time_limit(120s)
  tab = open_paused(level_sand(0, 3000))
  tab.store_file("spare tray", json.encode(level_sand(1, 0)).bytes)
  tab.reload()
  wait(1s)
  expect figures(tab)[0] == "0:00" and not tab.is_visible(notice)
}
