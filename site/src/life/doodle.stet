// A larva between homes, plowing backward through the sand in loops and curves.
import json { Json }
import math { tau }
import random { Rng }
import ../sand/grid
import ../sand/sand { Sand }
import ../sand/vector { Vector, turn_between }
import ./pace { tick_seconds }
import ./pit { Pit, scatter }

pub const stride = 8.5 * tick_seconds
pub const wall_margin = 3.0

// The path is a chain of arcs. `curl` is the present one's turn in radians for each cell, and
// `arc_left` is how much of it is still to come. `landing` is where the tweezers set it down, if
// that's how this doodle began. It's saved, so a new larva's stays none (see `Larva.landing`).
pub type Doodle {
  pub readonly position: Vector,
  pub readonly heading: F64,
  pub readonly ticks: Int = 0,
  pub readonly landing: Vector? = none,
  curl: F64 = 0.0,
  is_looping: Bool = false,
  arc_left: F64 = 12.0,
}

pub Doodle is Json

pub fn Doodle.new(position: Vector, heading: F64) -> Doodle { Doodle { position, heading } }

pub fn Doodle.from_landing(position: Vector, heading: F64) -> Doodle {
  Doodle { position, heading, landing: position }
}

pub fn Doodle.distance(self) -> F64 { F64(@ticks) * stride }

// Between loops it bears toward `lure`, which is a newcomer's goal or an ant's footsteps.
pub fn Doodle.advance(edit self, pits: [Pit], lure: Vector?, edit rng: Rng) {
  @ticks += 1
  @arc_left -= stride
  if @arc_left <= 0.0 { @start_arc(edit rng) }

  var turn = @curl
  if @way_out(pits) is some(away) {
    turn = turn_between(@heading, away).clamp(-0.3, 0.3)

    // It keeps turning the same way for a little, or it would skirt the obstacle in a dull line.
    (@curl, @arc_left, @is_looping) = (0.7 * turn, 4.0, true)
  } else if lure is some(place) and not @is_looping {
    turn += 0.09 * turn_between(@heading, (place - @position).angle())
  }

  @heading += turn * stride
  @position = grid.inside(@position + Vector.polar(@heading, stride), wall_margin)
}

fn Doodle.start_arc(edit self, edit rng: Rng) {
  side = if rng.chance(0.5) { 1.0 } else { -1.0 }
  @is_looping = not @is_looping and rng.chance(0.8)
  if @is_looping {
    radius = 2.6 + 3.0 * rng.float()
    @curl = side / radius
    @arc_left = radius * tau * (0.85 + 0.25 * rng.float())
  } else {
    @curl = side * (0.03 + 0.1 * rng.float())
    @arc_left = 9.0 + 12.0 * rng.float()
  }
}

// The heading that gets it away from a wall or out of a pit, if it's making for one.
fn Doodle.way_out(self, pits: [Pit]) -> F64? {
  ahead = @position + Vector.polar(@heading, 4.0)
  if grid.distance_to_wall(ahead) < 2.0 * wall_margin { return (grid.middle - @position).angle() }
  pit = try pits.first_where(it => it.has(ahead))
  (@position - pit.center).angle()
}

// Pushes sand from under the larva to both sides, which leaves a furrow behind it.
pub fn Doodle.plow(self, edit sand: Sand, edit rng: Rng) {
  claim sand.stock == old sand.stock

  for i in 0..8 {
    side = if i % 2 == 0 { 1.0 } else { -1.0 }
    bank = @position + Vector.polar(@heading + side * tau / 4.0, 1.5)
    sand.shove(scatter(@position, 0.7, edit rng), scatter(bank, 0.6, edit rng), 4)
  }
}
