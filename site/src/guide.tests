import test_tabs { css }
import ./visit { open_page }

with test_tabs

test "the number keys pick up the tools in order, and P pauses" {
  tab = open_page()
  for i, label in ["Larva", "Ant door", "Fine sand", "Coarse sand", "Scoop", "Brush", "Tweezers"] {
    tab.press("{i + 1}")
    expect tab.texts(css(".tools [aria-pressed=true]")) == [label]
  }

  tab.press("p")
  expect tab.is_visible("Resume")
}

test "the guide opens by its button or its key, and closes" {
  tab = open_page()
  if each(true, false) { tab.click("Guide") } else { tab.press("?") }
  expect tab.is_visible("Keeping antlions")
  expect tab.has_text(css(".guide"), "four cells, or one cell with Shift held")
  expect tab.has_text(css(".guide"), "A lifted larva loses its pit")
  expect tab.has_text(css(".guide"), "outlasts New tray")
  expect tab.has_text(css(".guide"), "A shake levels the whole tray at once")
  tab.click("Close")
  expect not tab.is_visible("Keeping antlions")
}
