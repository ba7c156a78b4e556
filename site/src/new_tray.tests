import test_tabs { becomes_true, css, wait }
import ./visit { click_at, figure, hold_at, open_page, choose_tray }

with test_tabs

test "each new tray has what its description says" {
  tab = open_page()
  choose_tray(tab, "Crowded house")
  expect tab.is_visible("12 of 12") and figure(tab, "doors") == 1
  choose_tray(tab, "Level sand")
  expect figure(tab, "fine") == 192 * 128 * 1100 and figure(tab, "coarse") == 0
  expect tab.has_text(css(".roster"), "Nobody lives here") and figure(tab, "doors") == 0
  choose_tray(tab, "Riverbank")
  expect tab.is_visible("5 of 12") and figure(tab, "doors") == 2 and figure(tab, "coarse") > 0
}

test "a new tray has new names, and none of the old one's notes" {
  tab = open_page()
  expect becomes_true(10s, () => tab.count(css(".journal li")) > 0)
  choose_tray(tab, "Level sand")
  click_at(tab, 90, 60)
  expect tab.texts(css(".roster strong")) == ["Ochre"] and tab.count(css(".journal li")) == 0
}

test "backing out keeps the tray" {
  tab = open_page()
  tab.click("New tray")
  if each(true, false) { tab.click("Keep this tray") } else { tab.press("escape") }
  expect tab.texts(css(".roster strong"))[0] == "Doodle" and not tab.is_visible("Bare tray")
}

test "a larva on bare boards asks for sand, and digs once it has been given some" {
  tab = open_page()
  choose_tray(tab, "Bare tray")
  click_at(tab, 96, 64)
  wait(3s)
  expect tab.texts(css(".activity")) == ["Needs deeper sand"] and figure(tab, "fine") == 0
  tab.click("Fine sand")
  tab.click("Bucket")
  for (x, y) in [(84, 54), (108, 54), (84, 74), (108, 74), (96, 64)] { hold_at(tab, x, y, 700ms) }
  tab.click("8×")
  expect becomes_true(15s, () => tab.texts(css(".activity")) == ["Digging"])
}
