// A hole in the tray's wall that ants come in by.
import json { Json }
import ../sand/grid
import ../sand/vector { Vector }

// `wait` is the number of ticks until its next ant.
pub data Door { position: Vector, wait: Int = 0 }
pub Door is Json

// The door in the wall that's nearest to a point. It's kept out of the corners.
pub fn Door.nearest(point: Vector) -> Door {
  clear = grid.inside(point, 6.0)
  choices = [
    Vector { x: 0.0, y: clear.y },
    Vector { x: F64(grid.width), y: clear.y },
    Vector { x: clear.x, y: 0.0 },
    Vector { x: clear.x, y: F64(grid.height) },
  ]

  var position = choices[0]
  for choice in choices {
    if choice.distance_to(point) < position.distance_to(point) { position = choice }
  }

  Door { position }
}

// Its ants make for the far side, by way of the middle.
pub fn Door.bearing(self) -> F64 { (grid.middle - @position).angle() }

expect Door.nearest(Vector { x: 150.0, y: 100.0 }).position == Vector { x: 150.0, y: 128.0 }
expect Door.nearest(Vector { x: 1.0, y: 2.0 }).position == Vector { x: 0.0, y: 6.0 }
