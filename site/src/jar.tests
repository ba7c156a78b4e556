import test_tabs { BrowserTab, css, wait }
import ./life/setup { Setup }
import ./samples { at, jar_up, moss_in_wait, with_ants }
import ./visit {
  canvas, choose_tray, click_at, is_empty_handed, is_holding, notes, open_with_tweezers, pixels,
  point_at, saved_tray,
}

with test_tabs

fn in_jar(tab: BrowserTab) -> List<Text> { tab.texts(css(".jar strong")) }
fn in_list(tab: BrowserTab) -> List<Text> { tab.texts(css(".roster strong")) }

// This is the glass, well away from its button and its larvae.
fn point_at_jar(tab: BrowserTab) {
  tab.point_at(css("#jar"), tab.bounding_box(css("#jar")).width - 20.0, 22.0)
}

fn click_jar(tab: BrowserTab) {
  point_at_jar(tab)
  tab.pointer_down()
  tab.pointer_up()
}

type Way = click | drag | finger_drag | keys

test "a larva goes in the jar by a click, a drag or the keys, and the jar shows its meals" {
  set_time_limit(120s)
  way = each(Way.click, :drag, :finger_drag, :keys)
  tab = open_with_tweezers(moss_in_wait(3))
  match way {
    :click => {
      click_at(tab, 60, 64)
      click_jar(tab)
    }
    :drag => {
      point_at(tab, 60, 64)
      tab.pointer_down()
      point_at_jar(tab)
      tab.pointer_up()
    }
    :finger_drag => {
      tab.resize(390, 800)
      tab.finger_down(canvas(), pixels(tab, 60), pixels(tab, 64))
      tab.finger_move(canvas(), 200.0, tab.bounding_box(canvas()).height + 30.0)
      tab.finger_up()
    }
    :keys => {
      tab.focus(canvas())
      for _ in 0..9 { tab.press("left") }
      for key in ["enter", "tab", "enter"] { tab.press(key) }
    }
  }

  expect in_jar(tab) == ["Moss"] and in_list(tab).is_empty() and is_empty_handed(tab)
  expect tab.name_of(css(".jar .meals")) == "3 of 6 meals" and tab.count(css(".jar .eaten")) == 3
  expect tab.is_visible("1 of 12") and notes(tab)[0] == "0:00 Moss was put in the jar."
  expect saved_tray(tab).edits == 2
}

test "a held ant isn't caught, the jar refuses it, and it's caught once it's set down" {
  set_time_limit(120s)
  tab = open_with_tweezers(with_ants(moss_in_wait(0), [at(120, 30)]))
  click_at(tab, 120, 30)
  tab.press("p")
  point_at(tab, 60, 64)
  wait(10s)
  click_jar(tab)
  expect is_holding(tab, "an ant") and tab.is_visible("The jar is only for larvae.")
  expect tab.texts(css("#caught")) == ["0 of 1"] and in_jar(tab).is_empty()
  click_at(tab, 60, 64)
  wait(300ms)
  expect tab.texts(css("#caught")) == ["1 of 1"]
}

type Then = enter | escape | reload | click_another

test "a larva that's taken from the jar is set down, or else is back in the jar" {
  set_time_limit(120s)
  then = each(Then.enter, :escape, :reload, :click_another)
  var tray = Setup.crowd.make(1)
  jar_up(edit tray, 2)
  tab = open_with_tweezers(tray)
  tab.click("Scoop")
  tab.click("Take up Doodle")
  expect is_holding(tab, "Doodle") and in_jar(tab) == ["Pumice"] and tab.is_visible("12 of 12")
  expect tab.texts(css(".tools [aria-pressed=true]")) == ["Tweezers"]
  match then {
    :enter => tab.press("enter")
    :escape => tab.press("escape")
    :reload => tab.reload()
    :click_another => tab.click("Put in with Pumice")
  }

  expect is_empty_handed(tab) and tab.is_visible("12 of 12")
  expect in_jar(tab) == if then == :enter { ["Pumice"] } else { ["Doodle", "Pumice"] }
  expect in_list(tab).has("Doodle") == (then == :enter)
}

test "the jar outlasts a new tray and a reload, and its larvae count toward the twelve" {
  set_time_limit(120s)
  var tray = Setup.crowd.make(1)
  jar_up(edit tray, 3)
  tab = open_with_tweezers(tray)
  tab.click("New tray")
  expect tab.has_text(css("dialog"), "Your drawings and the jar are kept")
  tab.click("Crowded house")
  tab.reload()
  click_at(tab, 20, 20)
  expect in_jar(tab) == ["Doodle", "Pumice", "Sienna"] and in_list(tab).size == 9
  expect Set.of(in_jar(tab) + in_list(tab)).size == 12 and tab.is_visible("12 of 12")
  expect tab.is_visible("The tray has room for only 12 larvae, counting those in the jar.")
}

test "with eleven in the jar and the twelfth held, a new tray has none, and the jar fits a phone" {
  set_time_limit(120s)
  var tray = Setup.crowd.make(1)
  jar_up(edit tray, 11)
  tab = open_with_tweezers(tray)
  click_at(tab, 134, 90)
  expect is_holding(tab, "Flint")
  choose_tray(tab, "Riverbank")
  expect in_jar(tab).size == 12 and in_list(tab).is_empty() and is_empty_handed(tab)
  expect tab.has_text(css(".roster"), "Everybody is in the jar")
  tab.resize(360, 740)
  expect not tab.overflows_horizontally(css("html"))
}

test "each move of a larva between the sand, the tweezers and the jar is one change and one note" {
  set_time_limit(120s)
  tab = open_with_tweezers(moss_in_wait(0))
  click_at(tab, 60, 64)
  tab.press("escape")
  click_at(tab, 60, 64)
  click_jar(tab)
  tab.click("Take up Moss")
  tab.click("Brush")
  expect in_jar(tab) == ["Moss"] and saved_tray(tab).edits == 6
  expect notes(tab).reversed() == [
    "0:00 Moss was lifted out of its pit.",
    "0:00 Moss was put back.",
    "0:00 Moss was lifted.",
    "0:00 Moss was put in the jar.",
    "0:00 Moss was taken out of the jar.",
    "0:00 Moss was put back.",
  ]
}
