import ../sand/grid
import ./pace { ticks_per_second }
import ./setup { Setup }

// Goes along the x axis, far enough for each step to be a point.
fn Travels.walk(edit self, steps: Int) {
  for _ in 0..steps {
    from = copy @path[@path.size - 1]
    @note_step(from, from + Vector { x: 4.0 })
  }
}

test "a path is thinned twice, and after that loses its oldest thousand points" {
  var travels = Travels(Vector {})
  travels.walk(7999)
  expect travels.path.size == 4000 and travels.spacing == 3.6 and travels.start() == Vector {}
  for _ in 0..3 {
    full = copy travels.path
    travels.walk(1)
    expect travels.path == full[1000..] + [full[3999] + Vector { x: 4.0 }]
    expect travels.spacing == 3.6 and travels.start() is none
    travels.walk(999)
  }

  expect travels.distance == 4.0 * 10_999.0
}

test "a larva that roams a bare tray for an hour keeps its latest trail, and its whole length" {
  set_time_limit(120s)
  var tray = Setup.bare.make(1)
  tray.add_larva(grid.middle)
  for _ in 0..3600 * ticks_per_second { tray.tick() }
  travels = tray.larvae[0].travels
  path = travels.path
  expect 3000 <= path.size <= 4000 and travels.spacing == 3.6
  expect every i in 1..path.size { path[i - 1].distance_to(path[i]) < 4.0 }
  expect path[path.size - 1].distance_to(tray.larvae[0].position) < 3.6
  expect 6110 <= travels.centimeters() <= 6120
}
