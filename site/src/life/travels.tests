import ../samples { dig, walk }
import ../sand/grid
import ./pace { ticks_per_second }
import ./setup { Setup }

test "a path is thinned twice, and after that loses its oldest thousand points" {
  var travels = Travels(Vector {})
  walk(edit travels, 7999)
  expect travels.path.size == 4000 and travels.spacing == 3.6 and travels.start() == Vector {}
  for _ in 0..3 {
    full = copy travels.path
    walk(edit travels, 1)
    expect travels.path == full[1000..] + [full[3999] + Vector { x: 4.0 }]
    expect travels.spacing == 3.6 and travels.start() is none
    walk(edit travels, 999)
  }

  expect travels.distance == 4.0 * 10_999.0
}

test "a larva that roams a bare tray for an hour keeps its latest trail, and its whole length" {
  set_time_limit(120s)
  var tray = Setup.bare.make(1)
  tray.add_larva(grid.middle)
  for _ in 0..3600 * ticks_per_second { tray.tick() }
  travels = tray.larvae[0].travels
  path = travels.path
  expect 3000 <= path.size <= 4000 and travels.spacing == 3.6
  expect every i in 1..path.size { path[i - 1].distance_to(path[i]) < 4.0 }
  expect path[path.size - 1].distance_to(tray.larvae[0].position) < 3.6
  expect 6110 <= travels.centimeters() <= 6120
}

test "a pit is kept for as long as one point of the trail that dug it is" {
  last_point = each(999, 1000)
  var travels = Travels(Vector {})

  // Every fourth of these points outlasts the thinning.
  walk(edit travels, 3000)
  dig(edit travels, 4 * last_point - 3001 + each(1, 2, 3), meals: 2)
  while travels.dropped.points == 0 { walk(edit travels, 1) }
  expect travels.homes.size == (if last_point == 1000 { 1 } else { 0 })
  expect travels.pit_count() == 1 and travels.last_grievance() == :hunger
}

test "the trail that widens a pit counts as having dug it" {
  var travels = Travels(Vector {})
  walk(edit travels, 3900)
  travels.move_in(Pit { center: Vector {}, radius: 9.5 })
  walk(edit travels, 50)
  travels.widen(Pit { center: Vector {}, radius: 11.5 })
  walk(edit travels, 60)
  travels.move_out(:repairs)
  while travels.dropped.points == 0 { walk(edit travels, 1) }
  expect travels.homes.size == 1
  walk(edit travels, 1000)
  expect travels.homes.is_empty() and travels.last_grievance() == :repairs
}

data Move { roaming: u8, digging: u8, has_eaten: Bool }

// The walk only goes right, so a pit's trail has gone just when the path begins beyond its center.
test "the pits that are kept are the latest, and the rest are counted with their meals" (
  moves: List<Move>,
) {
  set_time_limit(120s)
  var travels = Travels(Vector {}), whole_life = List<(F64, Int)>()
  for move in moves {
    walk(edit travels, 20 * Int(move.roaming))
    meals = if move.has_eaten { 1 } else { 0 }
    dig(edit travels, Int(move.digging), meals: meals)
    whole_life.push((travels.path[travels.path.size - 1].x, meals))

    gone = whole_life.count(((x, _)) => x < travels.path[0].x)
    expect travels.homes.map(home => (home.pit.center.x, home.meals)) == whole_life[gone..]
    expect travels.dropped.pits == gone
    expect travels.dropped.meals == whole_life[..gone].sum(((_, eaten)) => eaten)
  }
}
