import test_tabs { BoundingBox, BrowserTab, css, wait }
import ./life/setup { Setup }
import ./life/snapshot { Snapshot }
import ./life/tray { Tray }
import ./samples { moss_in_wait }
import ./sand/vector { Vector }
import ./visit {
  canvas, click_at, figure, is_holding, open_paused, open_phone, open_with_tweezers, saved_tray,
}

with test_tabs

type Pointer = mouse | finger

fn middle_of(box: BoundingBox) -> Vector {
  Vector { x: box.x + box.width / 2.0, y: box.y + box.height / 2.0 }
}

// Clicks or taps whatever is at this point of the window.
fn Pointer.hit(self, tab: BrowserTab, point: Vector) {
  front = css(if tab.count(css("dialog")) > 0 { "dialog" } else { ".desk" })
  box = tab.bounding_box(front)
  (x, y) = (point.x - box.x, point.y - box.y)
  match self {
    :mouse => {
      tab.point_at(front, x, y)
      tab.pointer_down()
      tab.pointer_up()
    }
    :finger => {
      tab.finger_down(front, x, y)
      tab.finger_up()
    }
  }
}

fn Pointer.hit_twice(self, tab: BrowserTab, point: Vector) {
  @hit(tab, point)
  wait(130ms)
  @hit(tab, point)
}

// Opens a dialog, and double-clicks one of its buttons. Returns where that was.
fn Pointer.answer_twice(self, tab: BrowserTab, opener: Str, answer: Str) -> ignorable Vector {
  tab.click(opener)
  wait(1s)
  point = middle_of(tab.bounding_box(answer))
  @hit_twice(tab, point)
  expect tab.count(css("dialog")) == 0
  point
}

fn is_level(tray: Tray) -> Bool { tray.sand.bed.columns.all(column => column.height == 1100) }

test "a double click on a dialog's button doesn't use the tool, and one on the tray uses it twice" {
  set_time_limit(120s)
  pointer = each(Pointer.mouse, :finger)
  tab = if pointer == :finger {
    open_phone(390, 844)
  } else {
    open_paused(Snapshot.of_tray(Setup.bare.make(1)))
  }

  tab.click("New tray")
  tab.click("Level sand")
  tab.click("Scoop")
  point = pointer.answer_twice(tab, "Shake level", "Cancel")
  expect figure(tab, "fine") == 27_033_600 and is_level(saved_tray(tab))

  tab.click("Larva")
  for (opener, answer) in [
    ("Shake level", "Shake"), ("New tray", "Level sand"), ("Guide", "Close"),
  ] {
    pointer.answer_twice(tab, opener, answer)
    expect tab.is_visible("0 of 12")
  }

  wait(1s)
  pointer.hit(tab, point)
  expect tab.is_visible("1 of 12")
  pointer.hit_twice(tab, point)
  expect tab.is_visible("3 of 12")
}

test "a double click on Shake leaves a larva in the tweezers" {
  set_time_limit(120s)
  tab = open_with_tweezers(moss_in_wait(0))
  click_at(tab, 60, 64)
  Pointer.mouse.answer_twice(tab, "Shake level", "Shake")
  expect is_holding(tab, "Moss") and is_level(saved_tray(tab))
}
