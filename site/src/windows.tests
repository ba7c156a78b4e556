// Two windows that share the tray, when one has run further than the other.
import test_tabs { BrowserTab, css, wait }
import ./life/setup { Setup }
import ./life/snapshot { Snapshot }
import ./visit { click_at, open_page, open_paused }

with test_tabs

const notice = "This tray was replaced by the one in another window."

// Both are paused, and the second has run on at 8× for this long without saving.
fn open_behind_and_ahead(time: Duration) -> (BrowserTab, BrowserTab) {
  behind = open_paused(Snapshot.of_tray(Setup.riverbank.make(1)))
  ahead = open_page()
  wait(1s)
  ahead.click("8×")
  wait(time)
  ahead.click("Pause")
  (behind, ahead)
}

fn figures(tab: BrowserTab) -> List<Text> { tab.texts(css("#age, #caught, .roster strong")) }

test "clicks that do nothing in a paused window don't turn back another that has run on" {
  set_time_limit(120s)
  (behind, ahead) = open_behind_and_ahead(20s)
  reached = figures(ahead)
  expect figures(behind)[0] == "0:22" and reached[0] == "3:02"
  behind.click("Tweezers")
  click_at(behind, 180, 120)
  behind.click("Steady")
  wait(2s)
  expect figures(ahead) == reached and not ahead.is_visible(notice)
  ahead.reload()
  expect figures(ahead) == reached
}
