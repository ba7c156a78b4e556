// What a larva can sense around it, and how it judges a place to dig.
import ../sand/grid
import ../sand/ground { height_at }
import ../sand/sand { Sand }
import ../sand/vector { Vector }
import ./pit { Pit }

// This leaves room for a pit to be widened as its owner grows.
const wall_clearance = 15.0

// The nearest place that's far enough from the walls for a pit's middle.
pub fn nearest_allowed(point: Vector) -> Vector { grid.inside(point, wall_clearance) }

// `pits` are the other larvae's.
pub data Surroundings { pits: List<Pit> = [], ants: List<Vector> = [] }

pub fn Surroundings.nearest_ant(self, point: Vector, within: F64) -> Vector? {
  @ants.filter(ant => ant.distance_to(point) < within).min_by(ant => ant.distance_to(point).bits())
}

pub fn is_deep_enough(pit: Pit, sand: Sand) -> Bool {
  height_at(sand, pit.center) >= 0.7 * pit.full_depth()
}

pub fn is_level_enough(pit: Pit, sand: Sand) -> Bool {
  (height_at(sand, pit.center) - pit.rim_height(sand)).abs() < 0.3 * pit.full_depth()
}

// A larva won't dig into a neighbor's pit, but it can't tell how far the neighbor throws.
pub fn Surroundings.has_room_for(self, pit: Pit, sand: Sand) -> Bool {
  grid.distance_to_wall(pit.center) >= wall_clearance
    and @pits.all(other => other.center.distance_to(pit.center) >= other.radius + pit.radius)
    and is_deep_enough(pit, sand)
}
