import ../samples { at }
import ./setup { Setup }
import ./tray { Tray }

// Runs the tray until its last larva has begun a pit, and returns the pit's middle.
fn first_pit(take tray: Tray) -> Vector {
  loop {
    tray.tick()
    if tray.larvae[tray.larvae.size - 1].pit() is some(pit) { return pit.center }
  }
}

type Way = larva_tool | tweezers

fn with_larva_at(place: Vector, way: Way, seed: Int) -> Tray {
  var tray = Setup.level.make(seed)
  tray.add_larva(if way == :larva_tool { place } else { grid.middle })
  if way == :tweezers {
    tray.lift(grid.middle)
    tray.set_down(place)
  }

  tray
}

test "a larva that's set down by a wall digs close to the nearest place that's allowed" {
  set_time_limit(120s)
  (place, allowed) = each(
    (at(96, 3), at(96, 15)),
    (at(3, 3), at(15, 15)),
    (at(10, 10), at(15, 15)),
    (at(189, 125), at(177, 113)),
  )
  way = each(Way.larva_tool, :tweezers)
  for seed in 0..100 {
    center = first_pit(with_larva_at(place, way, seed))
    expect center.distance_to(allowed) < 15.0 and grid.distance_to_wall(center) >= 15.0
  }
}
