import test_tabs { css }
import ./visit { open_page }

with test_tabs

test "the number keys pick up the tools in order, and P pauses" {
  tab = open_page()
  for i, label in ["Larva", "Ant door", "Fine sand", "Coarse sand", "Scoop", "Brush", "Tweezers"] {
    tab.press("{i + 1}")
    expect tab.texts(css(".tools [aria-pressed=true]")) == [label]
  }

  tab.press("p")
  expect tab.is_visible("Resume")
}
