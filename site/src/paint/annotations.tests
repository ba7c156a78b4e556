import test_tabs { wait }
import ../life/travels { Travels }
import ../samples { at, level_sand_with, with_travels }
import ../visit { canvas, color_at, open_page, open_paused, pixels }

with test_tabs

test "following a larva draws its trail in red from where it was set down" {
  tab = open_page()
  expect color_at(tab, 146, 56).g > 90
  tab.click("Follow Grit")
  wait(100ms)
  expect color_at(tab, 146, 56).g < 90 and color_at(tab, 118, 92).r - color_at(tab, 118, 92).g < 70
  tab.click("Follow Grit")
  wait(100ms)
  expect color_at(tab, 146, 56).g > 90
}

test "a trail that has lost its oldest part has no mark for where the larva was set down" {
  set_time_limit(120s)
  steps = each(7999, 8000)
  (here, there) = (Vector { x: 40.0, y: 30.0 }, Vector { x: 140.0, y: 30.0 })

  // It paces between two places, and what's left of its trail begins at the first of them.
  var travels = Travels(here)
  for step in 1..=steps {
    travels.note_step(here, if step % 2 == 1 { there } else { here })
  }

  expect travels.path[0] == here
  larva = with_travels(Larva(0, "Moss", Vector { x: 90.0, y: 100.0 }, 0.0), travels)
  tab = open_paused(level_sand_with([larva]))
  tab.click("Follow Moss")
  wait(100ms)
  beside = tab.color_at(canvas(), pixels(tab, 40), pixels(tab, 30) - 0.5 * pixels(tab, -3))
  expect (beside.g < 120) == (steps == 7999)
}

test "a followed larva's carry is dashed" {
  var larva = Larva(0, "Moss", Vector { x: 40.0, y: 30.0 }, 0.0)
  larva.carry_to(Vector { x: 140.0, y: 30.0 })
  tab = open_paused(level_sand_with([larva]))
  tab.click("Follow Moss")
  wait(100ms)
  red = List.filled_by(20, i => color_at(tab, 80 + i, 30).g < 150).count(it => it)
  expect 6 <= red <= 14
}

test "a name is written under its larva, unless that's as near to another" {
  larvae = [Larva(0, "Mmmm", at(96, 60), 0.0), Larva(1, "Mmmm", at(96, 68), 0.0)]
  tab = open_paused(level_sand_with(larvae))
  wait(100ms)
  has_name = [64, 73].map(y => List.filled_by(9, i => color_at(tab, 92 + i, y).g).any(g => g < 150))
  expect has_name == [false, true]
}
