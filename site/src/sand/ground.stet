// The lie of the land, as something that walks on it feels it.
import ./sand { Sand }
import ./vector { Vector }

// The depth of the sand in grains, blended between the four nearest cells.
pub fn height_at(sand: Sand, point: Vector) -> F64 {
  corner = Vector { x: (point.x - 0.5).floor() + 0.5, y: (point.y - 0.5).floor() + 0.5 }
  (across, down) = (point.x - corner.x, point.y - corner.y)
  upper = height_along(sand, corner, across)
  lower = height_along(sand, corner + Vector { y: 1.0 }, across)
  upper + (lower - upper) * down
}

fn height_along(sand: Sand, left: Vector, across: F64) -> F64 {
  from = F64(sand.column_under(left).height)
  to = F64(sand.column_under(left + Vector { x: 1.0 }).height)
  from + (to - from) * across
}

// Points straight downhill. Its length is the drop in grains from one cell to the next, taken over
// a stride that's long enough to ignore a furrow.
pub fn downhill(sand: Sand, point: Vector) -> Vector {
  stride = 1.5
  (right, down) = (Vector { x: stride }, Vector { y: stride })
  Vector {
    x: height_at(sand, point - right) - height_at(sand, point + right),
    y: height_at(sand, point - down) - height_at(sand, point + down),
  } / (2.0 * stride)
}
