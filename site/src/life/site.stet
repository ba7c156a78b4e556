// How a roaming larva chooses a place to dig.
import ../sand/grid
import ../sand/ground { height_at }
import ../sand/sand { Sand }
import ../sand/vector { Vector }
import ./pace { ticks_per_second }
import ./pit { Pit }

// This leaves room for a pit to be widened as its owner grows.
const wall_clearance_cells = 15.0

// A newcomer is a larva that hasn't dug since it was set down. It makes for a goal for a while, and
// for longer by a wall. The longer that takes, the further from the goal it will dig.
const newcomer_seconds = 12
const newcomer_seconds_by_wall = 60
const seconds_before_newcomer_digs = 2
const first_leeway_cells = 2
const leeway_cells_per_second = 1
const most_leeway_cells = 13

// Any other larva follows footsteps, and goes some way before it digs. It holds out for a place
// with an ant nearby, until it will take any.
const footstep_range_cells = 45.0
const nearby_ant_cells = 12.0
const seconds_before_digging_by_ant = 13
const seconds_before_digging_anywhere = 26

// A place needs this much sand, and may be this far from level, as shares of a pit's full depth.
const least_depth = 0.7
const most_unevenness = 0.3

// What a larva can sense around it. `pits` are the other larvae's.
pub data Surroundings { pits: List<Pit> = [], ants: List<Vector> = [] }

fn Surroundings.nearest_ant(self, point: Vector, within: F64) -> Vector? {
  @ants.filter(ant => ant.distance_to(point) < within).min_by(ant => ant.distance_to(point).bits())
}

// A larva won't dig into a neighbor's pit, but it can't tell how far the neighbor throws.
fn Surroundings.has_room_for(self, pit: Pit, sand: Sand) -> Bool {
  grid.distance_to_wall(pit.center) >= wall_clearance_cells
    and @pits.all(other => other.center.distance_to(pit.center) >= other.radius + pit.radius)
    and is_deep_enough(pit, sand)
}

pub fn is_deep_enough(pit: Pit, sand: Sand) -> Bool {
  height_at(sand, pit.center) >= least_depth * pit.full_depth()
}

fn is_level_enough(pit: Pit, sand: Sand) -> Bool {
  (height_at(sand, pit.center) - pit.rim_height(sand)).abs() < most_unevenness * pit.full_depth()
}

// What a larva is looking for in one tick, when it has been roaming for `seconds`.
pub type Search { seconds: Int, goal: Vector? }

// `landing` is where it was set down, if it's a newcomer. `radius` is that of the pit it wants.
pub fn Search.new(
  ticks: Int,
  landing: Vector?,
  radius: F64,
  around: Surroundings,
  sand: Sand,
) -> Search {
  seconds = ticks / ticks_per_second
  Search { seconds, goal: goal_for(landing, seconds, radius, around, sand) }
}

// The place nearest to its landing where a pit is allowed, for as long as it keeps trying there.
fn goal_for(
  landing: Vector?,
  seconds: Int,
  radius: F64,
  around: Surroundings,
  sand: Sand,
) -> Vector? {
  goal = grid.inside(try landing, wall_clearance_cells)
  if seconds < newcomer_seconds { return goal }

  // A wall rules out most of the pits that it passes, so it keeps trying while there's room and
  // sand. It doesn't ask for level ground at the goal, which its own furrows can spoil.
  keeps_trying = goal != landing
    and seconds < newcomer_seconds_by_wall
    and around.has_room_for(Pit { center: goal, radius }, sand)
  if keeps_trying { goal } else { none }
}

// The place that a larva at this position is drawn to, if any.
pub fn Search.lure(self, position: Vector, around: Surroundings) -> Vector? {
  if @goal is none { around.nearest_ant(position, footstep_range_cells) } else { @goal }
}

pub fn Search.accepts(self, pit: Pit, around: Surroundings, sand: Sand) -> Bool {
  @would_settle_at(pit.center, around)
    and around.has_room_for(pit, sand)
    and is_level_enough(pit, sand)
}

fn Search.would_settle_at(self, place: Vector, around: Surroundings) -> Bool {
  if @goal is some(goal) {
    leeway = min(first_leeway_cells + leeway_cells_per_second * @seconds, most_leeway_cells)
    return @seconds >= seconds_before_newcomer_digs and place.distance_to(goal) < F64(leeway)
  }

  if @seconds >= seconds_before_digging_anywhere { return true }
  @seconds >= seconds_before_digging_by_ant
    and around.nearest_ant(place, nearby_ant_cells) is not none
}
