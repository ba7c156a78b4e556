// Slow, plain measurements of the sand, for tests to judge it by.
import ./bed { Bed }
import ./grains { Grains }
import ./grid { cell_at }
import ./sand { Sand }

// The steepest slope in the bed in degrees, by trigonometry and without the bed's own table.
pub fn steepest_degrees(bed: Bed) -> F64 {
  var steepest = 0.0
  for y in 0..grid.height {
    for x in 0..grid.width {
      for (dx, dy) in [(1, 0), (0, 1), (1, 1), (-1, 1), (2, 1), (1, 2), (-2, 1), (-1, 2)] {
        if not 0 <= x + dx < grid.width or y + dy >= grid.height { continue }
        drop = bed.columns[cell_at(x, y)].height - bed.columns[cell_at(x + dx, y + dy)].height
        steepest = max(steepest, F64(drop.abs()) / 100.0 / F64(dx).hypot(F64(dy)))
      }
    }
  }

  steepest.atan().to_degrees()
}

// Whether every slope stands for its own sand, which one angle can't tell of a mixed tray.
pub fn is_at_rest(take bed: Bed) -> Bool { not bed.slump() }

// Whether every cell has just this many fine grains, and no coarse ones.
pub fn is_level_at(sand: Sand, depth: Int) -> Bool {
  sand.bed.columns.all(column => column.fine() == depth and column.coarse() == 0)
}

// Counts the grains one column and one clod at a time, without looking at the stock.
pub fn count_grains(sand: Sand) -> Grains {
  var counted = Grains {}
  for column in sand.bed.columns {
    counted.add(Grains { fine: column.fine(), coarse: column.coarse() })
  }

  for clod in sand.air { counted.add(clod.grains) }
  counted
}
