import random
import ../sand/landscape

fn wander(seed: Int, pits: [Pit], lure: Vector?, ticks: Int) -> List<Doodle> {
  var rng = random.new(seed), doodle = Doodle(grid.middle, 0.0), steps = List<Doodle>()
  for _ in 0..ticks {
    doodle.advance(pits, lure, edit rng)
    steps.push(doodle)
  }

  steps
}

test "a doodle stays off the walls" (seed: u8) {
  expect wander(seed, [], none, 3000).all(step => grid.distance_to_wall(step.position) >= 3.0)
}

test "a doodle loops back across its own trail" {
  steps = wander(each(0..10), [], none, 900)
  expect any later in 60..steps.size {
    steps[..later - 50].any(step => step.position.distance_to(steps[later].position) < 0.3)
  }
}

test "a doodle keeps away from a neighbor's jaws, even with food behind them" {
  pit = Pit { center: grid.middle + Vector { x: 25.0 }, radius: 10.0 }
  steps = wander(each(0..10), [pit], pit.center, 1500)
  expect steps.all(step => step.position.distance_to(pit.center) > 5.0)
}

test "a doodle drifts toward its lure" {
  lure = Vector { x: 30.0, y: 30.0 }
  expect wander(each(0..10), [], lure, 1500).any(step => step.position.distance_to(lure) < 12.0)
}

test "plowing leaves a furrow with a bank on each side" {
  var sand = landscape.level(500), rng = random.new(1)
  for step in 0..40 {
    Doodle(Vector { x: 50.0 + stride * F64(step), y: 50.5 }, 0.0).plow(edit sand, edit rng)
  }

  expect sand.column_under(Vector { x: 55.0, y: 50.5 }).height < 480
  expect sand.column_under(Vector { x: 55.0, y: each(48.5, 52.5) }).height > 500
}

test "a doodle that meets a wall turns away, and doesn't run along it" {
  var run = 0
  for step in wander(each(0..20), [], none, 6000) {
    run = if grid.distance_to_wall(step.position) < 7.0 { run + 1 } else { 0 }
    expect run < 120
  }
}
