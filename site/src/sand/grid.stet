// The tray's floor is a grid of square cells, numbered row by row from the top left.

pub const width = 192
pub const height = 128
pub const cell_count = width * height

pub type Cell = Int where 0 <= it < cell_count

// Slopes are measured between cells up to this far apart. With only the adjoining cells, pits and
// heaps would come out as octagons.
pub const reach = 2

pub fn cell_at(x: Int, y: Int) -> Cell {
  require 0 <= x < width and 0 <= y < height
  claim x_of(result) == x and y_of(result) == y

  y * width + x
}

pub fn x_of(cell: Cell) -> Int { cell % width }
pub fn y_of(cell: Cell) -> Int { cell / width }

pub spec fn are_near(a: Cell, b: Cell) -> Bool {
  (x_of(a) - x_of(b)).abs() <= reach and (y_of(a) - y_of(b)).abs() <= reach
}

// The distance between two cells that are near each other, in hundredths of a cell, rounded down.
pub table distance(across: Int, down: Int) -> Int {
  0 | 0 => 0
  0 | 1 => 100
  1 | 0 => 100
  1 | 1 => 141
  0 | _ => 200
  _ | 0 => 200
  1 | _ => 223
  _ | 1 => 223
  _ | _ => 282
}

// The table agrees with Pythagoras.
claim every across in 0..=reach {
  every down in 0..=reach {
    length = distance(across, down)
    length * length <= 10_000 * (across * across + down * down) < (length + 1) * (length + 1)
  }
}
