// How a pit is dug: by backing around in shrinking circles, and flicking sand out over the head.
import json { Json }
import math { tau }
import random { Rng }
import ../sand/column { fine_repose }
import ../sand/sand { Sand }
import ../sand/vector { Vector }
import ./pace { tick_seconds, ticks_per_second }
import ./pit { Pit, scatter }

const laps = 4.0
const cells_per_second = 11.0
const climbing_ticks = 60
const finishing_ticks = 5 * ticks_per_second
const ticks_per_flick = 5
const clods_per_flick = 30

// `turn` is 1 for clockwise or -1 for the other way, and `level` is the ground's height at the
// start. `ticks_in_middle` is how long it has gone on digging since it got there.
pub type Spiral {
  pub readonly pit: Pit,
  pub readonly radius: F64,
  angle: F64,
  turn: F64,
  level: F64,
  ticks: Int = 0,
  is_climbing: Bool = false,
  pub readonly ticks_in_middle: Int = 0,
}

pub Spiral is Json

// A spiral that begins on the pit's rim, at this angle from its center.
pub fn Spiral.new(pit: Pit, angle: F64, turn: F64, sand: Sand) -> Spiral {
  Spiral { pit, radius: pit.radius, angle, turn, level: pit.rim_height(sand) }
}

// A spiral for widening a pit, which begins with a climb from the bottom to the new rim.
pub fn Spiral.from_within(pit: Pit, angle: F64, sand: Sand) -> Spiral {
  Spiral { ..Spiral(pit, angle, 1.0, sand), radius: 0.0, is_climbing: true }
}

pub fn Spiral.position(self) -> Vector { @pit.center + Vector.polar(@angle, @radius) }

// The larva goes backward, so its head points the way that it came.
pub fn Spiral.facing(self) -> F64 {
  outward = if @is_climbing { 1.0 - F64(@ticks) / F64(climbing_ticks) } else { 0.0 }
  @angle - @turn * (1.0 + outward) * tau / 4.0
}

pub fn Spiral.is_in_middle(self) -> Bool { not @is_climbing and @radius == 0.0 }

pub fn Spiral.is_finished(self, sand: Sand) -> Bool { @is_in_middle() and @pit.is_finished(sand) }

pub fn Spiral.is_out_of_time(self) -> Bool { @ticks_in_middle >= finishing_ticks }

pub fn Spiral.dig(edit self, edit sand: Sand, edit rng: Rng) {
  claim sand.stock == old sand.stock

  // It never leaves the middle, so nothing stops its time there from running out.
  claim if old @is_in_middle() and 0.0 < @pit.radius < 100.0 { @is_in_middle() }

  @ticks += 1
  if @is_in_middle() { @ticks_in_middle += 1 }
  if @is_climbing { return @climb() }
  if @ticks % ticks_per_flick == 0 { @flick(edit sand, edit rng) }

  // Deep sand is slow going.
  pace = if @surplus(sand, @position()) > 150.0 { 0.6 } else { 1.0 }
  swept = pace * cells_per_second * tick_seconds / max(@radius, 2.5)
  @angle += @turn * swept
  @radius = max(@radius - @pit.radius * swept / (laps * tau), 0.0)
}

// The climb curves round until it runs along the rim.
fn Spiral.climb(edit self) {
  progress = min(F64(@ticks) / F64(climbing_ticks), 1.0)
  @radius = @pit.radius * (progress * tau / 4.0).sin()
  @angle += @turn * 0.035
  @is_climbing = progress < 1.0
}

fn Spiral.flick(self, edit sand: Sand, edit rng: Rng) {
  claim sand.stock == old sand.stock

  // The sand goes back over its head, and outward.
  direction = @angle - @turn * 0.7
  if @radius == 0.0 {
    return @pit.deepen(clods_per_flick / 3, direction, edit sand, edit rng)
  }

  for _ in 0..clods_per_flick {
    from = scatter(@position(), @pit.radius / laps, edit rng)
    if @surplus(sand, from) > 20.0 { @pit.throw_out(from, direction, edit sand, edit rng) }
  }
}

// How many grains stand above the cone that the larva is cutting.
fn Spiral.surplus(self, sand: Sand, point: Vector) -> F64 {
  inset = @pit.radius - @pit.center.distance_to(point)
  F64(sand.column_under(point).height) - (@level - inset * F64(fine_repose))
}
