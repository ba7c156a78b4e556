// An ant on its way across the tray. It knows nothing of pits, and only feels the slope underfoot.
import json { Json }
import random { Rng }
import ../sand/grid
import ../sand/ground { downhill }
import ../sand/sand { Sand }
import ../sand/vector { Vector, turn_between }
import ./door { Door }
import ./pace { tick_seconds }

// These are in cells a second.
const walking_speed = 11.0
const fine_slip = 21.0
const coarse_slip = 6.0

// An ant that has been slipping for this long has found its feet, so no empty pit holds one for
// ever.
const seconds_to_find_footing = 7.0

// `bearing` is where it means to go, and `whim` is how far it's straying from that just now.
pub type Ant {
  pub readonly position: Vector,
  pub readonly heading: F64,
  pub readonly ticks: Int = 0,
  pub readonly is_slipping: Bool = false,
  bearing: F64,
  whim: F64 = 0.0,
  footing: F64 = 0.0,
}

pub Ant is Json

pub fn Ant.new(position: Vector, bearing: F64) -> Ant {
  Ant { position, heading: bearing, bearing }
}

pub fn Ant.entering(door: Door, edit rng: Rng) -> Ant {
  Ant(grid.inside(door.position, 0.5), door.bearing() + 0.44 * (rng.float() - 0.5))
}

pub fn Ant.carry_to(edit self, point: Vector) {
  claim identical(self, Ant { ..old self, position: @position })

  @position = grid.inside(point, 0.5)
}

// An ant that reaches a wall climbs over it.
pub fn Ant.has_left(self) -> Bool { grid.distance_to_wall(@position) < 0.0 }

pub fn Ant.walk(edit self, edit sand: Sand, edit rng: Rng) {
  claim sand.stock == old sand.stock

  slope = downhill(sand, @position)
  slip = slip_speed(slope.length(), sand.column_under(@position).coarseness())
  @is_slipping = slip > 4.0
  @steer(slope, edit rng)

  step =
    Vector.polar(@heading, walking_speed) + Vector.polar(slope.angle(), slip * (1.0 - @footing))
  @position += step * tick_seconds
  @ticks += 1
  if @is_slipping {
    @footing = min(@footing + tick_seconds / seconds_to_find_footing, 1.0)
    sand.shove(@position, @position + Vector.polar(slope.angle(), 1.5), 4)
  } else {
    @footing = max(@footing - 0.3 * tick_seconds / seconds_to_find_footing, 0.0)
  }
}

// A slipping ant blunders on for a moment, and then turns to scramble uphill. A new ant
// doesn't stray until it's clear of the wall.
fn Ant.steer(edit self, slope: Vector, edit rng: Rng) {
  @whim = 0.9 * @whim + 0.16 * rng.normal()
  wanted = if @is_slipping and 0.08 < @footing < 0.7 {
    (slope * -1.0).angle() + @whim
  } else {
    @bearing + @whim * min(F64(@ticks) / 60.0, 1.0)
  }

  @heading += turn_between(@heading, wanted).clamp(-0.14, 0.14)
}

// Sand begins to give underfoot at a slope of about 14°, and fine sand gives far more than coarse.
fn slip_speed(steepness: F64, coarseness: Int) -> F64 {
  looseness = ((steepness - 24.0) / 22.0).clamp(0.0, 1.0)
  looseness * (fine_slip + (coarse_slip - fine_slip) * F64(coarseness) / 100.0)
}
