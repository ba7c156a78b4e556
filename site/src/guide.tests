import test_tabs { css }
import ./visit { open_page }

with test_tabs

test "the guide opens by its button or its key, and closes" {
  tab = open_page()
  if each(true, false) { tab.click("Guide") } else { tab.press("?") }
  expect tab.is_visible("Keeping antlions")
  expect tab.has_text(css(".guide"), "four cells, or one cell with Shift held")
  expect tab.has_text(css(".guide"), "A lifted larva loses its pit")
  expect tab.has_text(css(".guide"), "outlasts New tray")
  expect tab.has_text(css(".guide"), "A shake levels the whole tray at once")
  tab.click("Close")
  expect not tab.is_visible("Keeping antlions")
}

test "the guide lists every shortcut" {
  tab = open_page()
  tab.click("Guide")
  expect tab.texts(css(".guide dt")) == [
    "Larva", "Ant door", "Fine sand", "Coarse sand", "Scoop", "Brush", "Tweezers",
    "Put back what's held", "Pause or resume", "This guide",
  ]
}
