import test_tabs { BrowserTab, css, wait }
import ./life/setup { Setup }
import ./life/snapshot { Snapshot }
import ./life/tray { Tray }
import ./samples { at, jar_up, moss_in_wait, moss_on_the_move, pass, tray_of, with_ants }
import ./sand/grains { Grains }
import ./sand/landscape
import ./sand/measures { is_level_at }
import ./visit {
  canvas, choose_tray, click_at, color_at, figure, is_holding, notes, open_page, open_paused,
  open_with_tweezers, saved_tray, stored_tray,
}

with test_tabs

fn shake(tab: BrowserTab) {
  tab.click("Shake level")
  tab.click("Shake")
}

fn stepped() -> Tray {
  tray_of(landscape.lay(point => Grains { fine: if point.x < 96.0 { 1000 } else { 1200 } }))
}

fn bars(tab: BrowserTab) -> List<Text?> {
  ["Hunger", "Repairs"].map(label => tab.attribute(css("[aria-label={label}]"), "aria-valuenow"))
}

type Way = mouse | finger | keys

test "a shake by mouse, finger or keys levels the tray, and each one is noted and counted" {
  set_time_limit(120s)
  way = each(Way.mouse, :finger, :keys)
  tab = open_paused(Snapshot.of_tray(stepped()))
  for count in 1..=2 {
    match way {
      :mouse => shake(tab)
      :finger => for label in ["Shake level", "Shake"] { tab.tap(label) }
      :keys => {
        tab.focus("Shake level")
        tab.press("enter")
        expect tab.is_focused("Cancel")
        for key in ["tab", "enter"] { tab.press(key) }
        expect tab.is_focused("Shake level")
      }
    }

    expect notes(tab) == List.filled(count, Text("0:00 The tray was shaken level."))
    saved = saved_tray(tab)
    expect is_level_at(saved.sand, 1100) and saved.edits == count
  }
}

test "Cancel or Escape changes nothing, not even what's held" {
  set_time_limit(120s)
  tab = open_with_tweezers(with_ants(stepped(), [at(120, 30)]))
  click_at(tab, 120, 30)
  before = Snapshot.of_tray(saved_tray(tab))
  tab.click("Shake level")
  expect tab.has_text(css("dialog"), "This can't be undone.")
  if each(true, false) { tab.click("Cancel") } else { tab.press("escape") }
  expect tab.count(css("dialog")) == 0 and is_holding(tab, "an ant") and notes(tab).is_empty()
  expect Snapshot.of_tray(saved_tray(tab)) == before
}

test "a shake leaves a busy tray's animals, doors, jar, tweezers and time as they were" {
  set_time_limit(120s)
  var tray = Setup.riverbank.make(1)
  jar_up(edit tray, 1)
  tab = open_with_tweezers(tray)
  tab.click("Take up Doodle")
  wait(3s)
  before = Snapshot.of_tray(saved_tray(tab))
  shown = tab.texts(css(".tallies, .roster, .hint, .toolbar [aria-pressed=true]"))
  shake(tab)
  expect tab.texts(css(".tallies, .roster, .hint, .toolbar [aria-pressed=true]")) == shown
  after = Snapshot.of_tray(saved_tray(tab))
  expect after
    == Snapshot { ..before, columns: after.columns, air: [], journal: after.journal, edits: 4 }
  expect after.journal.notes[1..] == before.journal.notes and is_holding(tab, "Doodle")
}

test "a larva's pit is gone from the picture, and it repairs it until it has had enough" {
  set_time_limit(120s)
  var tray = moss_in_wait(0)
  pass(edit tray, 5)
  tab = open_paused(Snapshot.of_tray(tray))
  wait(200ms)
  before = bars(tab)
  expect before == [some("12"), some("0")] and color_at(tab, 57, 61).g < 150
  shake(tab)
  wait(200ms)
  expect bars(tab) == before and color_at(tab, 57, 61).g > 170
  tab.click("Resume")
  wait(5s)
  expect tab.texts(css(".activity")) == ["Repairing"]
  wait(1s)
  expect notes(tab)[0] == "0:10 Moss tired of repairs, and left its pit."
}

// How green the picture is along the latest of a larva's trail, away from its body and its name.
fn shades_behind(tab: BrowserTab, tray: Tray) -> List<Int> {
  larva = tray.larvae[0]
  scale = tab.bounding_box(canvas()).width / 200.0
  larva.travels.path[larva.travels.path.size - 60..]
    .filter(point => point.distance_to(larva.position) > 12.0)
    .map(point => Int(tab.color_at(canvas(), (point.x + 4.0) * scale, (point.y + 4.0) * scale).g))
}

test "no groove is left in the picture behind a roaming larva" {
  set_time_limit(120s)
  tray = moss_on_the_move()
  tab = open_paused(Snapshot.of_tray(tray))
  wait(200ms)
  before = shades_behind(tab, tray)
  shake(tab)
  wait(200ms)
  after = shades_behind(tab, tray)
  choose_tray(tab, "Level sand")
  wait(200ms)
  expect after == shades_behind(tab, tray) and after != before and after.size > 10
}

test "a shake keeps an ant held, and reaches a reload and another tab" {
  set_time_limit(120s)
  var tray = moss_in_wait(0)
  jar_up(edit tray, 1)
  tray = with_ants(tray, [at(120, 30)])
  for door in [at(0, 64), at(96, 0)] { tray.toggle_door(door) }
  tab = open_with_tweezers(tray)
  other = open_page()
  expect color_at(other, 57, 61).g < 150
  click_at(tab, 120, 30)
  shake(tab)
  expect is_holding(tab, "an ant")
  expect tab.texts(css("#doors, #caught, #age")) == ["0:00", "2", "0 of 1"]
  tab.reload()
  wait(200ms)
  for each_tab in [tab, other] {
    expect notes(each_tab) == ["0:00 The tray was shaken level."]
    expect color_at(each_tab, 57, 61).g > 170 and is_level_at(saved_tray(each_tab).sand, 1100)
  }
}

test "a running tray can be shaken, keeps its grains, and is saved a second later" {
  set_time_limit(120s)
  tab = open_page()
  grains = (figure(tab, "fine"), figure(tab, "coarse"))
  shake(tab)
  wait(1100ms)
  expect (figure(tab, "fine"), figure(tab, "coarse")) == grains and tab.is_visible("Pause")
  saved = stored_tray(tab).restore(0)
  expect saved.edits == 1 and saved.sand.column_under(at(190, 2)).surface.coarse == 1
}

test "a bare tray is still bare after a shake, and the notes tell of it" {
  tab = open_paused(Snapshot.of_tray(Setup.bare.make(1)))
  shake(tab)
  expect notes(tab) == ["0:00 The tray was shaken level."] and is_level_at(saved_tray(tab).sand, 0)
}

test "the button and its question fit a phone" {
  tab = open_page()
  tab.resize(360, 740)
  tab.click("Shake level")
  wait(300ms)
  box = tab.bounding_box(css("dialog"))
  expect box.x >= 0.0 and box.x + box.width <= 360.0 and not tab.overflows_horizontally(css("html"))
}
