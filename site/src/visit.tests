// What the page tests share. Places on the tray are given in cells.
import json
import test_tabs { BrowserTab, TestColor, css, open_blank_tab, open_tab, wait }
import ./life/snapshot { Snapshot }
import ./life/tray { Tray }

pub fn canvas() -> Text { css("#tray") }

pub fn open_page() -> BrowserTab {
  tab = open_tab("/")
  tab.set_frame_rate(10)
  wait(200ms)
  tab
}

// Loads the page in a blank tab, once the test has set its browser up.
fn load(tab: BrowserTab, saved: Snapshot?, is_paused: Bool = false) -> BrowserTab {
  if saved is some(tray) { store_tray(tab, tray) }
  if is_paused { tab.store(:local, "clock", `{"is_paused":true}`) }
  tab.visit("/")
  tab.set_frame_rate(10)
  tab
}

pub fn open_running(saved: Snapshot) -> BrowserTab { load(open_blank_tab(), saved) }

pub fn open_paused(saved: Snapshot) -> BrowserTab { load(open_blank_tab(), saved, is_paused: true) }

pub fn open_with_tweezers(tray: Tray) -> BrowserTab {
  tab = open_paused(Snapshot.of_tray(tray))
  tab.press("7")
  tab
}

// The page on a touch screen of this size, and paused.
pub fn open_phone(width: Int, height: Int, browser: Str = "tab") -> BrowserTab {
  tab = open_blank_tab(browser: browser)
  tab.add_touch_screen()
  tab.resize(width, height)
  load(tab, none, is_paused: true)
}

// Saves a tray in this tab's browser, as another window would.
pub fn store_tray(tab: BrowserTab, saved: Snapshot) {
  tab.store(:local, "tray", json.encode(saved))
}

// What the browser has now, which may be behind the page.
pub fn stored_tray(tab: BrowserTab) -> Snapshot {
  json.decode<Snapshot>(tab.stored(:local, "tray") else "")
}

// The page's tray as it is now. Hiding a tab makes it save.
pub fn saved_tray(tab: BrowserTab) -> Tray {
  tab.hide()
  tab.show()
  stored_tray(tab).restore(0)
}

pub fn choose_tray(tab: BrowserTab, setup: Str) {
  tab.click("New tray")
  tab.click(setup)
}

// The canvas is 200 cells wide, of which 4 on each side are its frame.
pub fn pixels(tab: BrowserTab, cells: Int) -> F64 {
  F64(cells + 4) * tab.bounding_box(canvas()).width / 200.0
}

pub fn point_at(tab: BrowserTab, x: Int, y: Int) {
  tab.point_at(canvas(), pixels(tab, x), pixels(tab, y))
}

pub fn click_at(tab: BrowserTab, x: Int, y: Int) {
  point_at(tab, x, y)
  tab.pointer_down()
  tab.pointer_up()
}

pub fn hold_at(tab: BrowserTab, x: Int, y: Int, time: Duration) {
  point_at(tab, x, y)
  tab.pointer_down()
  wait(time)
  tab.pointer_up()

  // The next frame paints over the falling grains.
  wait(100ms)
}

pub fn color_at(tab: BrowserTab, x: Int, y: Int) -> TestColor {
  tab.color_at(canvas(), pixels(tab, x), pixels(tab, y))
}

// The figure that has this id, without its commas.
pub fn figure(tab: BrowserTab, id: Str) -> Int {
  tab.texts(css("#{id}"))[0].replace(",", "").to_int() else panic("that isn't a number")
}

pub fn is_holding(tab: BrowserTab, name: Str) -> Bool {
  tab.has_text(css(".hint"), "You're holding {name}.")
}

pub fn is_empty_handed(tab: BrowserTab) -> Bool { not tab.has_text(css(".hint"), "You're holding") }

pub fn notes(tab: BrowserTab) -> List<Text> { tab.texts(css(".journal li")) }
