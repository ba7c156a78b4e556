// Two windows that share the tray, when one has run further than the other.
import json
import test_tabs { BrowserTab, css, wait }
import ./life/colony { Colony }
import ./life/pace { clock_face }
import ./life/setup { Setup }
import ./life/snapshot { Snapshot }
import ./life/tray { Tray }
import ./samples { about_to_emerge, at, renumbered, with_ants }
import ./sand/landscape
import ./visit { click_at, open_page, open_paused, saved_tray, store_tray }

with test_tabs

const notice = "This tray was replaced by the one in another window."

// Both are paused, and the second has run on at 8× for this long without saving.
fn open_behind_and_ahead(time: Duration) -> (BrowserTab, BrowserTab) {
  behind = open_paused(Snapshot.of_tray(Setup.riverbank.make(1)))
  ahead = open_page()
  wait(1s)
  ahead.click("8×")
  wait(time)
  ahead.click("Pause")
  (behind, ahead)
}

fn figures(tab: BrowserTab) -> List<Text> { tab.texts(css("#age, #caught, .roster strong")) }

test "clicks that do nothing in a paused window don't turn back another that has run on" {
  set_time_limit(120s)
  (behind, ahead) = open_behind_and_ahead(20s)
  reached = figures(ahead)
  expect figures(behind)[0] == "0:22" and reached[0] == "3:02"
  behind.click("Tweezers")
  click_at(behind, 180, 120)
  behind.click("Steady")
  wait(2s)
  expect figures(ahead) == reached and not ahead.is_visible(notice)
  ahead.reload()
  expect figures(ahead) == reached
}

type Refusal = larva | door | cocoon | jar

test "what's refused is explained, and leaves nothing to save" {
  set_time_limit(120s)
  moss = about_to_emerge(0, "Moss")
  larvae = List.filled_by(12, id => renumbered(moss, id))
  var tray =
    with_ants(Tray.resume(landscape.level(1100), Colony(), larvae, 0, 0, 12, 1), [at(20, 20)])
  for door in 1..=5 { tray.colony.toggle_door(at(20 * door, 0)) }
  tab = open_paused(Snapshot.of_tray(tray))
  (refusal, tool, why) = each(
    (Refusal.larva, "Larva", "The tray has room for only 12 larvae."),
    (:door, "Ant door", "There can be only 5 doors. Click one to close it."),
    (:cocoon, "Tweezers", "Moss is in its cocoon, and can't be lifted."),
    (:jar, "Tweezers", "The jar is only for larvae."),
  )
  tab.click(tool)
  if refusal == :jar { click_at(tab, 20, 20) }
  before = saved_tray(tab).edits
  if refusal == :jar {
    tab.click("Put in the jar")
  } else {
    click_at(tab, moss.position.x.to_int_clamped(), moss.position.y.to_int_clamped())
  }

  expect tab.is_visible(why) and saved_tray(tab).edits == before
}

test "a real change turns back a window that has run on, and just that window says so" {
  set_time_limit(120s)
  has_run_on = each(true, false)
  (behind, ahead) = open_behind_and_ahead(if has_run_on { 20s } else { 0s })
  click_at(behind, 180, 120)
  wait(2s)
  expect figures(ahead) == figures(behind) and figures(ahead)[0] == "0:22"
  expect ahead.is_visible("6 of 12")
  expect ahead.is_visible(notice) == has_run_on and not behind.is_visible(notice)
}

fn level_sand(edits: Int, ticks: Size) -> Snapshot {
  Snapshot { ..Snapshot.of_tray(Setup.level.make(1)), edits, ticks }
}

// Has another window save a tray, and returns how many notices of that now show.
fn notices_after(tab: BrowserTab, saved: Snapshot) -> Int {
  store_tray(tab, saved)
  wait(1s)
  expect figures(tab)[0] == clock_face(saved.ticks)
  tab.count(css(".toast"), showing: notice)
}

test "the notice is for over five seconds, isn't doubled, and stays until it's dismissed" {
  set_time_limit(120s)
  tab = open_paused(level_sand(0, 3000))
  tab.set_frame_rate(1)
  expect notices_after(tab, level_sand(1, 9000)) == 0
  expect notices_after(tab, level_sand(2, 8850)) == 0
  expect notices_after(tab, level_sand(3, 8699)) == 1
  expect notices_after(tab, level_sand(4, 3000)) == 1
  wait(1m)
  expect notices_after(tab, level_sand(5, 9000)) == 1
  tab.click(each("OK", "Dismiss"))
  expect notices_after(tab, level_sand(6, 9000)) == 0
  expect notices_after(tab, level_sand(7, 0)) == 1
}

test "going back to the spare after a crash isn't blamed on another window" {
  set_time_limit(120s)
  tab = open_paused(level_sand(0, 3000))
  tab.store_file("spare tray", json.encode(level_sand(1, 0)).bytes)
  tab.reload()
  wait(1s)
  expect figures(tab)[0] == "0:00" and not tab.is_visible(notice)
}
