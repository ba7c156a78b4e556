import random
import ../sand/grains { Grains }
import ../sand/grid
import ../sand/ground { downhill, height_at }
import ../sand/landscape
import ../sand/measures { count_grains, steepest_degrees }

const trap = Pit { center: grid.middle, radius: 10.0 }

// Digs the whole pit, and returns the digger's distance from the center at each tick.
fn dig_all(edit sand: Sand) -> List<F64> {
  var rng = random.new(1), spiral = Spiral(trap, 0.0, 1.0, sand), distances = List<F64>()
  while not spiral.is_finished(sand) {
    spiral.dig(edit sand, edit rng)
    sand.advance()
    distances.push(spiral.position().distance_to(trap.center))
    expect distances.size < 900
  }

  for _ in 0..90 { sand.advance() }
  distances
}

test "the circles only shrink, and leave a cone whose every side slopes to the center" {
  var sand = landscape.level(1000)
  distances = dig_all(edit sand)
  expect every i in 1..distances.size { distances[i] <= distances[i - 1] + 1e-9 }
  expect 400.0 < height_at(sand, trap.center) < 560.0
  for side in 0..8 {
    outward = Vector.polar(tau * F64(side) / 8.0, 5.0)
    slope = downhill(sand, trap.center + outward)
    expect (slope.x * outward.x + slope.y * outward.y) / 5.0 < -40.0
  }

  expect steepest_degrees(sand.bed) < 31.0
  expect count_grains(sand) == Grains { fine: 1000 * 192 * 128 }
}

test "what's dug out lands in a ring around the pit" {
  var sand = landscape.level(1000)
  _ = dig_all(edit sand)
  expect Pit { ..trap, radius: 16.0 }.rim_height(sand) > 1020.0
  expect Pit { ..trap, radius: 35.0 }.rim_height(sand) == 1000.0
}

test "digging in shallow sand stops at the boards" {
  var sand = landscape.level(200)
  _ = dig_all(edit sand)
  expect height_at(sand, trap.center) < 80.0
}

test "a larva backs around, with its head pointing the way that it came" {
  var sand = landscape.level(1000), rng = random.new(1)
  var spiral = Spiral(trap, 1.0, each(1.0, -1.0), sand)
  before = spiral.position()
  spiral.dig(edit sand, edit rng)
  head = Vector.polar(spiral.facing(), 1.0)
  expect (spiral.position() + head).distance_to(before) < 0.7
}
