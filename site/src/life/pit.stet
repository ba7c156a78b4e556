// A pitfall trap. It has no shape of its own: that's always measured from the sand.
import json { Json }
import math { tau }
import random { Rng }
import ../sand/column { fine_repose }
import ../sand/ground { height_at }
import ../sand/sand { Sand }
import ../sand/vector { Vector }

// The most grains that fly together.
const clod_size = 60

pub data Pit { center: Vector, radius: F64 }
pub Pit is Json

// The depth in grains at which the walls would be as steep as fine sand can stand.
pub fn Pit.full_depth(self) -> F64 { @radius * F64(fine_repose) }

pub fn Pit.has(self, point: Vector) -> Bool { @center.distance_to(point) < @radius }

pub fn Pit.rim_height(self, sand: Sand) -> F64 {
  samples = 12
  var total = 0.0
  for i in 0..samples {
    total += height_at(sand, @center + Vector.polar(tau * F64(i) / F64(samples), @radius))
  }

  total / F64(samples)
}

fn Pit.is_shallower_than(self, share: F64, sand: Sand) -> Bool {
  bottom = height_at(sand, @center)

  // Once a larva is down to the boards, more digging wouldn't help.
  bottom > F64(clod_size) and @rim_height(sand) - bottom < share * @full_depth()
}

// The gap between these two keeps a larva from starting work again at every grain that falls in.
pub fn Pit.needs_repair(self, sand: Sand) -> Bool { @is_shallower_than(0.81, sand) }
pub fn Pit.is_finished(self, sand: Sand) -> Bool { not @is_shallower_than(0.86, sand) }

// Throws one clod from a point in the pit, in a narrow fan, to land well outside the rim.
pub fn Pit.throw_out(self, from: Vector, direction: F64, edit sand: Sand, edit rng: Rng) {
  claim sand.stock == old sand.stock

  range = @radius * (1.1 + 0.6 * rng.float() + 1.5 * rng.float() * rng.float())
  sand.flick(from, @center + Vector.polar(direction + 0.14 * rng.normal(), range), clod_size)
}

// One flick from the very bottom, which the walls then slide in to fill.
pub fn Pit.deepen(self, clods: Int, direction: F64, edit sand: Sand, edit rng: Rng) {
  claim sand.stock == old sand.stock

  for _ in 0..clods {
    @throw_out(scatter(@center, 1.6, edit rng), direction, edit sand, edit rng)
  }
}

// A random point within `radius` of a center.
pub fn scatter(center: Vector, radius: F64, edit rng: Rng) -> Vector {
  center + Vector.polar(tau * rng.float(), radius * rng.float().sqrt())
}
