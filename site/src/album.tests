import json
import test_tabs { BrowserTab, becomes_true, css, wait }
import ./keepsake { Dot }
import ./life/snapshot { Snapshot }
import ./life/travels { Travels }
import ./samples { about_to_emerge, dig, level_sand_with, renumbered, sample, walk, with_travels }
import ./sand/vector { Vector }
import ./visit { choose_tray, open_page, open_running, store_tray, stored_tray }

with test_tabs

fn open_with(names: [Str]) -> BrowserTab {
  open_with_keepsakes(List.filled_by(names.size, day => sample(names[day], day)))
}

fn open_with_keepsakes(keepsakes: [Keepsake]) -> BrowserTab {
  tab = open_page()
  for keepsake in keepsakes {
    tab.store_file("keepsakes/{keepsake.name}", json.encode(keepsake).bytes)
  }

  tab.reload()
  wait(500ms)
  tab
}

fn count_drawings(tab: BrowserTab) -> Int { tab.count(css(".album li canvas")) }

fn discard_drawing(tab: BrowserTab, name: Str) {
  tab.click("The travels of {name}")
  tab.click("Discard")
}

test "a larva that flies leaves the list, and its drawing is still there after a reload" {
  set_time_limit(120s)
  tab = open_page()
  expect tab.has_text(css(".album"), "is kept here") and count_drawings(tab) == 0
  tab.click("8×")
  expect becomes_true(30s, () => count_drawings(tab) == 1)
  tab.click("Pause")
  title = tab.name_of(css(".album li button"))
  name = title.strip_prefix("The travels of ") else panic("the title has another form")
  expect not tab.texts(css(".roster strong")).has(name) and tab.is_visible("4 of 12")
  tab.click("See its drawing")
  expect tab.texts(css(".story h2")) == [name]
  wait(1s)
  tab.reload()
  wait(500ms)
  expect tab.is_visible(title) and not tab.has_text(css(".album"), "is kept here")
}

test "larvae that fly in the same tick each leave one drawing" {
  set_time_limit(120s)
  tab = open_running(level_sand_with([about_to_emerge(0, "Moss"), about_to_emerge(1, "Fern")]))
  wait(2s)
  tab.reload()
  wait(2s)
  expect count_drawings(tab) == 2 and tab.is_visible("0 of 12")
  expect tab.is_visible("The travels of Moss") and tab.is_visible("The travels of Fern")
}

test "a larva that flies again, because a crash lost the last save, leaves no second drawing" {
  set_time_limit(120s)
  for _ in 0..2 {
    tab = open_running(level_sand_with([about_to_emerge(0, "Moss")]))
    wait(2s)
    expect tab.is_visible("Moss has flown.") and count_drawings(tab) == 1
    tab.hide()
    wait(1s)
    tab.store_file("spare tray", none)
    tab.close()
  }
}

type Rerun = second_window | turned_back

test "however its last moments are run again, each larva has one drawing" {
  set_time_limit(120s)
  rerun = each(Rerun.second_window, :turned_back)
  tab = open_running(level_sand_with([about_to_emerge(0, "Moss"), about_to_emerge(1, "Moss")]))
  earlier = stored_tray(tab)
  if rerun == :second_window {
    // They're hurried, so that the larvae fly in both before either has saved.
    for window in [open_page(), tab] { window.click("8×") }
  }

  wait(2s)
  if rerun == :turned_back {
    // Another window was paused before the flight, and the keeper has now changed something there.
    store_tray(tab, Snapshot { ..earlier, edits: 1 })
    expect becomes_true(1s, () => tab.is_visible("2 of 12"))
    wait(2s)
  }

  expect tab.is_visible("0 of 12") and count_drawings(tab) == 2
}

test "undoing a discard doesn't replace a drawing that the larva has left since" {
  set_time_limit(120s)
  tab = open_running(level_sand_with([about_to_emerge(0, "Moss")]))
  earlier = stored_tray(tab)
  wait(2s)
  discard_drawing(tab, "Moss")
  store_tray(tab, Snapshot { ..earlier, edits: 1 })
  wait(2s)
  second = tab.stored_file("keepsakes/0-0") else panic("it has flown again")
  tab.click("Undo")
  wait(1s)
  expect tab.stored_file("keepsakes/0-0") == second and count_drawings(tab) == 1
}

test "a drawing that the browser had no room for is saved once it has" {
  set_time_limit(120s)
  tab = open_running(level_sand_with([about_to_emerge(0, "Moss")]))
  tab.set_storage_full(true)
  wait(2s)
  tab.set_storage_full(false)
  wait(5s)
  tab.reload()
  wait(2s)
  expect count_drawings(tab) == 1 and tab.is_visible("0 of 12")
}

type Change = flight | discard | undo | new_tray

fn belongings(tab: BrowserTab) -> (Int, List<Text>) {
  (count_drawings(tab), tab.texts(css(".roster strong, #fine")))
}

test "whichever change was refused, it's saved later with no more help, even in a hidden tab" {
  set_time_limit(120s)
  change = each(Change.flight, :discard, :undo, :new_tray)
  tab = open_running(level_sand_with([about_to_emerge(0, "Moss")]))
  if change != :flight { wait(2s) }
  if change == :undo { discard_drawing(tab, "Moss") }
  wait(100ms)

  tab.set_storage_full(true)
  match change {
    :flight => wait(2s)
    :discard => discard_drawing(tab, "Moss")
    :undo => tab.click("Undo")
    :new_tray => choose_tray(tab, "Bare tray")
  }

  tab.hide()
  wait(1m)
  tab.set_storage_full(false)
  wait(30s)
  other = open_page()
  wait(500ms)
  expect belongings(other) == belongings(tab)
}

test "a drawing shows the path, from blue ink, and tells of each pit" {
  set_time_limit(120s)
  tab = open_with(["Moss"])
  tab.click("The travels of Moss")
  expect tab.texts(css(".story li"))
    == ["1. Caught nothing, and left hungry.", "2. Caught 6 ants, and spun its cocoon."]

  // The travels span 40 to 158.5 across and 15.5 to 108.5 down, so they're scaled by 216 / 93.
  plate = css("#plate")
  unit = tab.bounding_box(plate).width / 400.0
  on_path = tab.color_at(plate, 108.8 * unit, 55.7 * unit)
  expect on_path.r < 60 and on_path.b > on_path.r
  expect tab.color_at(plate, 108.8 * unit, 70.0 * unit).b > 190
  expect tab.color_at(plate, 280.0 * unit, 200.0 * unit).b < 180
}

// Whether there's ink anywhere along a short line, which goes right from a point of the plate.
fn has_ink(tab: BrowserTab, x: F64, y: F64, length: Int) -> Bool {
  unit = tab.bounding_box(css("#plate")).width / 400.0
  List
    .filled_by(4 * length, i => x + F64(i) / 4.0)
    .any(across => tab.color_at(css("#plate"), across * unit, y * unit).r < 150)
}

test "a drawing whose path was cut says so, and doesn't mark where the larva was set down" {
  set_time_limit(120s)
  is_path_cut = each(false, true)
  tab = open_with_keepsakes([Keepsake { ..sample("Moss", 0), is_path_cut }])
  tab.click("The travels of Moss")
  caption = "Moss: 2 pits and 148 cm of trail in 3 min 5 s"
  (caveat, beginning) = if is_path_cut {
    (". Only its latest travels are drawn", "its latest travels begin")
  } else {
    ("", "it was set down")
  }

  expect tab.name_of(css("#plate")) == caption + caveat
  expect tab.texts(css(".story p"))
    == ["The ink is blue where {beginning}, and rust where it flew. These were its pits."]

  // The caveat is on the canvas, which is what's downloaded. The path begins at (62.4, 55.7).
  expect has_ink(tab, 195.0, 284.5, 10) == is_path_cut
  expect has_ink(tab, 62.0, 54.7, 1) == not is_path_cut
}

test "a larva whose first 70 pits were dropped has all 130 in its caption, and their true numbers" {
  set_time_limit(120s)
  var travels = Travels(Vector {})
  for number in 1..=70 {
    dig(edit travels, 10, meals: if number is 3 | 70 { 1 } else { 0 })
  }

  walk(edit travels, 7300)
  for _ in 71..=130 { dig(edit travels, 10) }
  tab = open_running(level_sand_with([with_travels(about_to_emerge(0, "Moss"), travels)]))
  wait(2s)
  tab.reload()
  wait(500ms)
  tab.click("The travels of Moss")
  description = tab.name_of(css("#plate"))
  expect description.starts_with("Moss: 130 pits and 6880 cm of trail in ")
  expect description.ends_with(". Only its latest travels are drawn")
  expect tab.texts(css(".story p")).last() == "70 earlier pits caught 2 ants."
  expect tab.texts(css(".story li")) == ["71–130. Caught nothing, and left hungry."]
}

test "the drawing numbers a pit as its list does, and the list has room for the number" {
  set_time_limit(120s)
  earlier_pits: u32 = each(0, 1110)
  tab = open_with_keepsakes([Keepsake { ..sample("Moss", 0), earlier_pits }])
  tab.click("The travels of Moss")

  // The first pit's number is centered on (178.5, 29), so only a long one reaches this far.
  expect has_ink(tab, 183.0, 26.0, 6) == (earlier_pits == 1110)

  // A digit is eight pixels wide, and so are the stop and the space after the number.
  story = css(".story li:first-child span:last-child")
  room = tab.bounding_box(story).x - tab.bounding_box(css(".story ol")).x
  expect room >= 8.0 * F64("{earlier_pits + 2}".size + 1)
}

test "the newest drawing comes first, twelve at a time" {
  set_time_limit(120s)
  tab = open_with(["A", "B", "C", "D", "E", "F", "G", "H", "I", "J", "K", "L", "M"])
  expect tab.name_of(css(".album li:first-child button")) == "The travels of M"
  expect count_drawings(tab) == 12
  tab.click("Show more")
  expect count_drawings(tab) == 13 and not tab.is_visible("Show more")
}

test "a drawing downloads as a picture" {
  tab = open_with(["Moss"])
  tab.click("The travels of Moss")
  tab.click("Download")
  expect becomes_true(5s, () => tab.downloads().size == 1)
  expect tab.downloads()[0].name == "The travels of Moss.png"
  expect tab.downloads()[0].body[1..4] == "PNG".bytes
}

test "a new tray leaves the drawings as they were" {
  tab = open_with(["Moss"])
  choose_tray(tab, "Bare tray")
  wait(500ms)
  expect tab.is_visible("The travels of Moss")
}

test "discarding takes just that drawing, and can be undone" {
  set_time_limit(120s)
  tab = open_with(["Moss", "Fern"])
  discard_drawing(tab, "Moss")
  expect count_drawings(tab) == 1 and tab.is_visible("The travels of Fern")
  tab.click("Undo")
  wait(1s)
  tab.reload()
  wait(500ms)
  expect count_drawings(tab) == 2
}

test "a carry is a dashed line, and the words beside the drawing explain it" {
  set_time_limit(120s)
  is_carried = each(false, true)
  carries: List<u16> = if is_carried { [1] } else { [] }
  tab = open_with_keepsakes([Keepsake { ..sample("Moss", 0), carries }])
  tab.click("The travels of Moss")
  expect tab.has_text(css(".story"), "Dashes show where it was carried.") == is_carried

  // A dash and its gap are 6.75 long, and this looks at three of each.
  inked = List.filled_by(20, i => has_ink(tab, 100.0 + F64(i), 55.7, 1)).count(it => it)
  expect if is_carried { 10 <= inked <= 16 } else { inked == 20 }
}

test "a pit's number is on bare paper, even where the trail runs through it" {
  set_time_limit(120s)
  moss = sample("Moss", 0)

  // This runs along y = 25.5 on the plate, where the first pit's number is centered on 178.5.
  path = [Dot { x: 400, y: 170 }, Dot { x: 1400, y: 170 }] + moss.path[2..]
  tab = open_with_keepsakes([Keepsake { ..moss, path }])
  tab.click("The travels of Moss")
  expect has_ink(tab, 170.0, 25.5, 1) and not has_ink(tab, 174.5, 25.5, 1)
}

test "however many larvae have flown, their notices leave an open drawing's buttons clear" {
  set_time_limit(120s)
  moss = about_to_emerge(0, "Moss")
  tab = open_running(level_sand_with(List.filled_by(12, id => renumbered(moss, id))))
  wait(2s)
  tab.click(css(".toast:last-child button", text: "See its drawing"))
  for (width, height) in [(1280, 800), (390, 800), (844, 390), (700, 390)] {
    tab.resize(width, height)
    tab.focus("Download")
    tab.focus("Close")
    expect tab.count(css(".toast")) >= 11

    // Pointing fails if something else is in the way.
    for button in ["Download", "Discard", "Close"] { tab.point_at(button, 20.0, 10.0) }
  }
}
