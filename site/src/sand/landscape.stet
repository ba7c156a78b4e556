// Ways to fill a tray with sand.
import ./grains { Count, Grains }
import ./grid
import ./sand { Sand }
import ./vector { Vector }

// Pours on each cell what `grains_at` asks for, with the coarse sand on top, and lets it settle.
pub fn lay(grains_at: fn(Vector) -> Grains) -> Sand {
  var sand = Sand()
  for cell in 0..grid.cell_count {
    point = grid.center_of(cell)
    grains = grains_at(point)
    sand.pour(point, Grains { fine: grains.fine })
    sand.pour(point, Grains { coarse: grains.coarse })
  }

  sand.settle()
  sand
}

pub fn level(depth: Count) -> Sand { lay(_ => Grains { fine: depth }) }

// Fine sand with a gentle swell, and drifts of coarse sand in two corners.
pub fn banks() -> Sand {
  lay(point => {
    swell = 45.0 * (point.x / 23.0 + 1.3 * (point.y / 31.0).sin()).sin()
    ripple = 7.0 * (point.y / 1.5 + point.x / 3.5 + 1.6 * (point.x / 11.0).sin()).sin()
    coarse = drift(point, Vector { x: 190.0, y: 2.0 }, 58.0)
      + drift(point, Vector { x: 4.0, y: 132.0 }, 44.0)
    fine = (1080.0 + swell + ripple).to_int_clamped(0, 2000)
    Grains { fine, coarse: coarse.to_int_clamped(0, 2000) }
  })
}

fn drift(point: Vector, center: Vector, radius: F64) -> F64 {
  shore = radius + 5.0 * (point.x / 9.0).sin() + 4.0 * (point.y / 7.0).cos()
  inland = max(1.0 - point.distance_to(center) / shore, 0.0)
  340.0 * inland * inland + 60.0 * inland
}
