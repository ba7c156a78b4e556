import test_tabs { BrowserTab, becomes_true, css, wait }
import ./life/setup { Setup }
import ./life/travels { Travels }
import ./samples { at, dig, level_sand_with, walk, with_travels }
import ./sand/vector { Vector }
import ./visit { canvas, choose_tray, click_at, hold_at, open_page, open_paused, saved_tray }

with test_tabs

fn first_activity(tab: BrowserTab) -> Text { tab.texts(css(".activity"))[0] }

fn first_gauge(tab: BrowserTab, label: Str) -> Int {
  gauge = css(".roster li:first-child [aria-label={label}]")
  (tab.attribute(gauge, "aria-valuenow") else "").to_int() else panic("the gauge has no value")
}

fn has_note(tab: BrowserTab, text: Str) -> Bool { tab.count(css(".journal li"), showing: text) > 0 }

fn open_with_doors_shut() -> BrowserTab {
  tab = open_page()
  tab.click("Ant door")
  click_at(tab, 0, 40)
  click_at(tab, 140, 128)
  tab
}

test "each click sets down a larva, until there are twelve" {
  tab = open_page()
  expect tab.texts(css(".roster strong")) == ["Doodle", "Pumice", "Sienna", "Grit", "Loess"]
  click_at(tab, 90, 20)
  expect tab.texts(css(".larva")).last() == "Ochre Looking for a spot"
  for _ in 0..7 { click_at(tab, 90, 20) }
  expect tab.is_visible("12 of 12") and tab.count(css(".roster li")) == 12
  expect tab.is_visible("The tray has room for only 12 larvae.")
}

test "with the doors shut, hunger fills in forty seconds and the larva moves" {
  tab = open_with_doors_shut()
  tab.click("8×")
  expect becomes_true(10s, () => first_gauge(tab, "Hunger") > 50)
  before = first_gauge(tab, "Hunger")
  wait(1s)
  expect first_gauge(tab, "Hunger") - before == 20
  expect becomes_true(3s, () => first_activity(tab) == "Moving, hungry")
  expect has_note(tab, "Doodle went hungry, and left its pit.")
}

test "sand that's poured on a pit is repaired, until its owner has had enough" {
  set_time_limit(120s)
  tab = open_with_doors_shut()
  tab.click("8×")
  expect becomes_true(10s, () => first_gauge(tab, "Hunger") > 30)
  tab.click("1×")
  tab.click("Fine sand")
  tab.click("Bucket")
  hold_at(tab, 42, 48, 2s)
  expect becomes_true(10s, () => first_activity(tab) == "Repairing")
  expect becomes_true(10s, () => first_gauge(tab, "Repairs") > 50)
  expect becomes_true(10s, () => first_activity(tab) == "Moving, sick of sand")
  expect has_note(tab, "Doodle tired of repairs, and left its pit.")
}

test "the meals that are listed add up to the ants that were caught" {
  tab = open_page()
  tab.click("Swarm")
  tab.click("8×")
  wait(5s)
  eaten = tab.count(css(".meals .eaten"))
  expect eaten > 0 and tab.texts(css("#caught"))[0].starts_with("{eaten} of ")
  expect tab.count(css(".meals i")) == 5 * 6 and tab.count(css(".journal li")) == 12
}

test "a roaming larva still says why it left its last pit, once that pit has been dropped" {
  var travels = Travels(Vector {})
  dig(edit travels, 10)
  walk(edit travels, 8000)
  expect travels.homes.is_empty()
  larva = with_travels(Larva(0, "Moss", Vector { x: 90.0, y: 100.0 }, 0.0), travels)
  expect wording.activity(larva, Setup.level.make(1).sand) == "Moving, hungry"
}

test "at 1280 by 800, all twelve larvae and the latest note show without scrolling" {
  tab = open_page()
  tab.resize(1280, 800)
  choose_tray(tab, "Crowded house")
  tab.click("Tweezers")
  click_at(tab, 50, 38)
  list = tab.bounding_box(css(".roster ul"))
  rows = tab.bounding_boxes(css(".roster li"))
  expect rows.size == 12 and rows.all(row => row.y + row.height <= list.y + list.height + 0.5)
  for target in [".roster ul", ".journal li:first-child", "#jar", ".tallies"] {
    box = tab.bounding_box(css(target))
    expect box.y + box.height <= 800.0
  }
}

test "Space sets a larva down at the aim, and only the last that's picked in the list is followed" {
  tab = open_paused(level_sand_with([]))
  tab.focus(canvas())
  for key in ["space", "right", "space"] { tab.press(key) }
  expect saved_tray(tab).larvae.map(larva => (larva.name, larva.position))
    == [("Doodle", at(96, 64)), ("Pumice", at(100, 64))]
  tab.click("Follow Doodle")
  tab.click("Follow Pumice")
  expect tab.texts(css(".larva[aria-pressed=true] strong")) == ["Pumice"]
}
