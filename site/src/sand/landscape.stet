// Ways to fill a tray with sand.
import ./grains { Count, Grains }
import ./grid
import ./sand { Sand }
import ./vector { Vector }

// Pours on each cell what `grains_at` asks for, and lets it all settle.
pub fn lay(grains_at: fn(Vector) -> Grains) -> Sand {
  var sand = Sand()
  for cell in 0..grid.cell_count {
    point = grid.center_of(cell)
    sand.pour(point, grains_at(point))
  }

  sand.settle()
  sand
}

pub fn level(depth: Count) -> Sand { lay(_ => Grains { fine: depth }) }
