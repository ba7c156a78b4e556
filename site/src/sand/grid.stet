// The tray's floor is a grid of square cells, numbered row by row from the top left.
import ./vector { Vector }

pub const width = 192
pub const height = 128
pub const cell_count = width * height

pub type Cell = Int where 0 <= it < cell_count

// Slopes are measured between cells up to this far apart. With only the adjoining cells, pits and
// heaps would come out as octagons.
pub const reach = 2

pub fn cell_at(x: Int, y: Int) -> Cell {
  require 0 <= x < width and 0 <= y < height
  claim x_of(result) == x and y_of(result) == y

  y * width + x
}

pub fn x_of(cell: Cell) -> Int { cell % width }
pub fn y_of(cell: Cell) -> Int { cell / width }

pub const middle = Vector { x: F64(width) / 2.0, y: F64(height) / 2.0 }

// A point outside the tray gets the nearest cell inside it, as if it had hit the wall.
pub fn cell_under(point: Vector) -> Cell {
  cell_at(point.x.to_int_clamped(0, width - 1), point.y.to_int_clamped(0, height - 1))
}

pub fn center_of(cell: Cell) -> Vector {
  Vector { x: F64(x_of(cell)) + 0.5, y: F64(y_of(cell)) + 0.5 }
}

// This is negative outside the tray.
pub fn distance_to_wall(point: Vector) -> F64 {
  min(min(point.x, F64(width) - point.x), min(point.y, F64(height) - point.y))
}

// The nearest point that's at least `margin` from every wall.
pub fn inside(point: Vector, margin: F64) -> Vector {
  Vector {
    x: point.x.clamp(margin, F64(width) - margin),
    y: point.y.clamp(margin, F64(height) - margin),
  }
}

pub spec fn are_near(a: Cell, b: Cell) -> Bool {
  (x_of(a) - x_of(b)).abs() <= 2 and (y_of(a) - y_of(b)).abs() <= 2
}

// The distance between two cells that are near each other, in hundredths of a cell, rounded down.
pub table distance(across: Int, down: Int) -> Int {
  0 | 0 => 0
  0 | 1 => 100
  1 | 0 => 100
  1 | 1 => 141
  0 | _ => 200
  _ | 0 => 200
  1 | _ => 223
  _ | 1 => 223
  _ | _ => 282
}

// The table agrees with Pythagoras.
claim every across in 0..=reach {
  every down in 0..=reach {
    length = distance(across, down)
    length * length <= 10_000 * (across * across + down * down) < (length + 1) * (length + 1)
  }
}
