import random
import ../sand/grains { Grains }
import ../sand/landscape

// A tray with an empty cone in the middle, ten cells in radius.
fn with_cone(is_coarse: Bool) -> Sand {
  landscape.lay(point => {
    depth = (400.0 + 56.0 * min(point.distance_to(grid.middle), 10.0)).to_int_clamped(0, 1000)
    if is_coarse { Grains { coarse: depth } } else { Grains { fine: depth } }
  })
}

// Walks an ant until it leaves, and returns how near it came to the middle.
fn nearest_approach(take ant: Ant, take sand: Sand, seed: Int) -> F64 {
  var rng = random.new(seed), nearest = 999.0
  while not ant.has_left() {
    ant.walk(edit sand, edit rng)
    nearest = min(nearest, ant.position.distance_to(grid.middle))
    expect ant.ticks < 1500
  }

  nearest
}

fn count_fallen(sand: Sand) -> Int {
  ant = Ant(grid.middle + Vector { x: -12.0, y: 5.0 }, 0.0)
  var fallen = 0
  for seed in 0..20 {
    if nearest_approach(ant, sand, seed) < 2.0 { fallen += 1 }
  }

  fallen
}

test "ants slide to the bottom of a fine pit far more often than a coarse one, and all get out" {
  expect count_fallen(with_cone(false)) >= 16
  expect count_fallen(with_cone(true)) <= 8
}

test "an ant crosses level sand from its door to the far side" {
  var sand = landscape.level(500), rng = random.new(each(0..5))
  var ant = Ant.entering(Door.nearest(Vector { x: 0.0, y: 64.0 }), edit rng)
  while not ant.has_left() { ant.walk(edit sand, edit rng) }
  expect ant.position.x > 120.0
}
