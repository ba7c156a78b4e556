import random
import ../samples { at, moss_in_wait, pass, reloaded, tray_of }
import ../sand/grains { Grains }
import ../sand/landscape
import ./larva { Larva }
import ./setup { Setup }
import ./tray { Tray }

// Runs the tray until its last larva has begun a pit, and returns the pit's middle.
fn first_pit(take tray: Tray) -> Vector {
  loop {
    tray.tick()
    if tray.larvae[tray.larvae.size - 1].pit() is some(pit) { return pit.center }
  }
}

type Way = larva_tool | tweezers

fn with_larva_at(place: Vector, way: Way, seed: Int) -> Tray {
  var tray = Setup.level.make(seed)
  tray.add_larva(if way == :larva_tool { place } else { grid.middle })
  if way == :tweezers {
    tray.lift(grid.middle)
    tray.set_down(place)
  }

  tray
}

test "a larva that's set down by a wall digs close to the nearest place that's allowed" {
  set_time_limit(120s)
  (place, allowed) = each(
    (at(96, 3), at(96, 15)),
    (at(3, 3), at(15, 15)),
    (at(10, 10), at(15, 15)),
    (at(189, 125), at(177, 113)),
  )
  way = each(Way.larva_tool, :tweezers)
  for seed in 0..100 {
    center = first_pit(with_larva_at(place, way, seed))
    expect center.distance_to(allowed) < 15.0 and grid.distance_to_wall(center) >= 15.0
  }
}

test "a larva that's set down in a corner still digs close by after a save and a restore" {
  set_time_limit(120s)
  way = each(Way.larva_tool, :tweezers)
  for seed in 0..100 {
    var tray = with_larva_at(at(3, 3), way, seed)
    pass(edit tray, 1)
    expect first_pit(reloaded(tray, seed: 100 + seed)).distance_to(at(15, 15)) < 13.0
  }
}

// A place by a wall, as a number of cells along it and out from it.
type Wall = left | right | top | bottom
type Gap = Int where 0 <= it < 15

fn Wall.place(self, along: u8, gap: Gap) -> Vector {
  (x, y) = (min(Int(along), grid.width), Int(along) % grid.height)
  match self {
    :left => at(gap, y)
    :right => at(grid.width - gap, y)
    :top => at(x, gap)
    :bottom => at(x, grid.height - gap)
  }
}

type Meals = Int where 0 <= it <= 5

test "whatever its size, and wherever by a wall it's set down or put back, it digs close by" (
  wall: Wall,
  along: u8,
  gap: Gap,
  meals: Meals,
  seed: u16,
  is_put_back: Bool,
) {
  place = wall.place(along, gap)
  var larva = copy moss_in_wait(meals).larvae[0]
  larva.lift()
  larva.carry_to(if is_put_back { grid.inside(place, 3.0) } else { grid.middle })
  var tray = tray_of(landscape.level(1100), [larva], seed: seed)
  tray.lift(larva.position)
  if is_put_back { tray.put_back() } else { tray.set_down(place) }
  allowed = Vector { x: place.x.clamp(15.0, 177.0), y: place.y.clamp(15.0, 113.0) }
  expect first_pit(tray).distance_to(allowed) < 15.0
}

test "with no room or too little sand by the wall, a larva looks elsewhere, and doesn't linger" {
  corner = at(15, 15)
  is_taken = each(true, false)
  around = Surroundings { pits: if is_taken { [Pit { center: corner, radius: 13.5 }] } else { [] } }
  var sand = landscape.lay(point => Grains {
    fine: if is_taken or point.distance_to(corner) > 15.0 { 500 } else { 300 },
  })

  var larva = Larva(0, "Moss", at(3, 3), 0.0), rng = random.new(each(0..10))
  while larva.pit() is none { _ = larva.tick(around, edit sand, edit rng) }
  expect 26 * 30 <= larva.age < 40 * 30 and larva.pit()?.has(corner) == false
}
