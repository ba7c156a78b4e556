import json
import test_tabs { BoundingBox, BrowserTab, css, wait }
import ./life/setup { Setup }
import ./life/snapshot { Snapshot }
import ./samples { jar_up, moss_in_wait, sample }
import ./sand/measures { is_level_at }
import ./sand/vector { Vector }
import ./visit {
  canvas, choose_tray, click_at, figure, is_holding, open_paused, open_phone, open_with_tweezers,
  saved_tray,
}

with test_tabs

type Pointer = mouse | finger

fn middle_of(box: BoundingBox) -> Vector {
  Vector { x: box.x + box.width / 2.0, y: box.y + box.height / 2.0 }
}

// Clicks or taps whatever is at this point of the window.
fn Pointer.hit(self, tab: BrowserTab, point: Vector) {
  front = css(if tab.count(css("dialog")) > 0 { "dialog" } else { ".desk" })
  box = tab.bounding_box(front)
  (x, y) = (point.x - box.x, point.y - box.y)
  match self {
    :mouse => {
      tab.point_at(front, x, y)
      tab.pointer_down()
      tab.pointer_up()
    }
    :finger => {
      tab.finger_down(front, x, y)
      tab.finger_up()
    }
  }
}

fn Pointer.hit_twice(self, tab: BrowserTab, point: Vector) {
  @hit(tab, point)
  wait(130ms)
  @hit(tab, point)
}

// Opens a dialog, and double-clicks one of its buttons. Returns where that was.
fn Pointer.answer_twice(self, tab: BrowserTab, opener: Str, answer: Str) -> ignorable Vector {
  tab.click(opener)
  wait(1s)
  point = middle_of(tab.bounding_box(answer))
  @hit_twice(tab, point)
  expect tab.count(css("dialog")) == 0
  point
}

test "a double click on a dialog's button doesn't use the tool, and one on the tray uses it twice" {
  set_time_limit(120s)
  pointer = each(Pointer.mouse, :finger)
  tab = if pointer == :finger {
    open_phone(390, 844)
  } else {
    open_paused(Snapshot.of_tray(Setup.bare.make(1)))
  }

  tab.click("New tray")
  tab.click("Level sand")
  tab.click("Scoop")
  point = pointer.answer_twice(tab, "Shake level", "Cancel")
  expect figure(tab, "fine") == 27_033_600 and is_level_at(saved_tray(tab).sand, 1100)

  tab.click("Larva")
  for (opener, answer) in [
    ("Shake level", "Shake"), ("New tray", "Level sand"), ("Guide", "Close"),
  ] {
    pointer.answer_twice(tab, opener, answer)
    expect tab.is_visible("0 of 12")
  }

  wait(1s)
  pointer.hit(tab, point)
  expect tab.is_visible("1 of 12")
  pointer.hit_twice(tab, point)
  expect tab.is_visible("3 of 12")
}

test "a double click on Shake leaves a larva in the tweezers" {
  set_time_limit(120s)
  tab = open_with_tweezers(moss_in_wait(0))
  click_at(tab, 60, 64)
  Pointer.mouse.answer_twice(tab, "Shake level", "Shake")
  expect is_holding(tab, "Moss") and is_level_at(saved_tray(tab).sand, 1100)
}

// The page with a larva in the tweezers and another in the jar.
fn open_with_hands_full() -> BrowserTab {
  var tray = Setup.crowd.make(1)
  jar_up(edit tray, 2)
  tab = open_with_tweezers(tray)
  tab.click("Take up Doodle")
  tab
}

test "whatever lies beside a dialog, a double click that closes it from there does nothing else" {
  set_time_limit(240s)
  pointer = each(Pointer.mouse, :finger)
  tab = open_with_hands_full()
  tray = tab.bounding_box(canvas())
  points = tab.bounding_boxes(
    css(each("header button", ".toolbar button", ".jar button", ".larva"))
  ).map(middle_of) + [Vector { x: tray.x + 30.0, y: tray.y + 30.0 }]
  before = tab.screen()
  for point in points {
    tab.click("New tray")
    wait(1s)
    pointer.hit_twice(tab, point)
    expect tab.screen() == before
    wait(1s)
  }
}

test "a double tap on any button of a dialog or a notice does what one tap does" {
  set_time_limit(120s)

  // What lies under a button depends on the window's size.
  (opener, answer, width, height) = each(
    ("Shake level", "Cancel", 1280, 800),
    ("Shake level", "Shake", 1280, 800),
    ("New tray", "Bare tray", 1280, 800),
    ("New tray", "Keep this tray", 1280, 800),
    ("Guide", "Close", 1280, 800),
    ("The travels of Moss", "Close", 700, 1000),
    ("The travels of Moss", "Discard", 700, 1000),
    ("Discard", "Undo", 568, 320),
    ("Discard", "Dismiss", 500, 340),
  )
  var outcomes = List<Text>()
  for taps in 1..=2 {
    tab = open_phone(width, height, browser: "tapped {taps} times")
    tab.store_file("keepsakes/Moss", json.encode(sample("Moss", 0)).bytes)
    choose_tray(tab, "Level sand")
    wait(1s)
    if opener == "Discard" { tab.click("The travels of Moss") }
    tab.click(opener)
    if opener == "Discard" { tab.focus(canvas()) }
    tab.focus(answer)
    wait(1s)
    point = middle_of(tab.bounding_box(answer))
    for _ in 0..taps {
      Pointer.finger.hit(tab, point)
      wait(130ms)
    }

    outcomes.push(tab.screen())
    tab.close()
  }

  expect outcomes[0] == outcomes[1]
}

test "a quick click somewhere else, or a key, works as soon as a dialog has closed" {
  set_time_limit(120s)
  tab = open_paused(Snapshot.of_tray(Setup.level.make(1)))
  tab.click("Shake level")
  point = middle_of(tab.bounding_box("Cancel"))
  Pointer.mouse.hit_twice(tab, point)
  Pointer.mouse.hit(tab, point + Vector { x: 30.0 })
  expect tab.is_visible("1 of 12")
  tab.press_in("Guide", "enter")
  expect tab.is_visible("Keeping antlions")
}

test "a tap that follows a dialog's is still part of it if the finger has shifted, or stays down" {
  set_time_limit(120s)
  tab = open_with_hands_full()
  jar = tab.bounding_box(css("#jar"))
  tab.click("New tray")
  wait(1s)
  Pointer.finger.hit(tab, Vector { x: jar.x + 25.0, y: jar.y + 20.0 })
  wait(400ms)
  tab.finger_down(css("#jar"), 50.0, 20.0)
  wait(300ms)
  tab.finger_up()
  expect is_holding(tab, "Doodle")
  tab.tap("Put in the jar")
  expect not is_holding(tab, "Doodle")
}
