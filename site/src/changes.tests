// What the page counts as a change to the tray.
import test_tabs { css }
import ./life/snapshot { Snapshot }
import ./samples { about_to_emerge, at, level_sand_with, renumbered, tray_of, with_ants }
import ./sand/landscape
import ./visit { choose_tray, click_at, open_paused, saved_tray }

with test_tabs

type Refusal = larva | door | cocoon | jar

test "what's refused is explained, and leaves nothing to save" {
  set_time_limit(120s)
  moss = about_to_emerge(0, "Moss")
  larvae = List.filled_by(12, id => renumbered(moss, id))
  var tray = with_ants(tray_of(landscape.level(1100), larvae), [at(20, 20)])
  for door in 1..=5 { tray.toggle_door(at(20 * door, 0)) }
  tab = open_paused(Snapshot.of_tray(tray))
  (refusal, tool, why) = each(
    (Refusal.larva, "Larva", "The tray has room for only 12 larvae."),
    (:door, "Ant door", "There can be only 5 doors. Click one to close it."),
    (:cocoon, "Tweezers", "Moss is in its cocoon, and can't be lifted."),
    (:jar, "Tweezers", "The jar is only for larvae."),
  )
  tab.click(tool)
  if refusal == :jar { click_at(tab, 20, 20) }
  before = saved_tray(tab).edits
  if refusal == :jar {
    tab.click("Put in the jar")
  } else {
    click_at(tab, moss.position.x.to_int_clamped(), moss.position.y.to_int_clamped())
  }

  expect tab.is_visible(why) and saved_tray(tab).edits == before
}

test "a new tray is one more change, whatever it's laid with" {
  set_time_limit(120s)
  tab = open_paused(level_sand_with([]))
  click_at(tab, 96, 64)
  tab.click("Swarm")
  expect tab.texts(css(".roster strong")) == ["Doodle"] and saved_tray(tab).edits == 2
  choose_tray(tab, "Riverbank")
  expect saved_tray(tab).edits == 3
  expect tab.texts(css(".roster strong")) == ["Pumice", "Sienna", "Grit", "Loess", "Ochre"]
  expect tab.texts(css("[aria-label=Ants] [aria-pressed=true]")) == ["Steady"]
  expect tab.texts(css("#age, #doors")) == ["0:22", "2"]
  expect tab.is_visible("Resume") and tab.is_visible("No news yet.")
}
