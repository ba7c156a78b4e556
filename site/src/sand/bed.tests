import ./grid

const middle = cell_at(96, 64)

// The steepest slope in the bed in degrees, by trigonometry and without the bed's own table.
pub fn steepest_degrees(bed: Bed) -> F64 {
  var steepest = 0.0
  for y in 0..grid.height {
    for x in 0..grid.width {
      for (dx, dy) in [(1, 0), (0, 1), (1, 1), (-1, 1), (2, 1), (1, 2), (-2, 1), (-1, 2)] {
        if not 0 <= x + dx < grid.width or y + dy >= grid.height { continue }
        drop = bed.columns[cell_at(x, y)].height - bed.columns[cell_at(x + dx, y + dy)].height
        steepest = max(steepest, F64(drop.abs()) / 100.0 / F64(dx).hypot(F64(dy)))
      }
    }
  }

  steepest.atan().to_degrees()
}

fn heap(cell: Cell, grains: Grains) -> Bed {
  var bed = Bed()
  bed.add(cell, grains)
  bed.settle()
  bed
}

test "fine sand settles at 31°, and coarse sand at 39°" {
  expect steepest_degrees(heap(middle, Grains { fine: 100_000 })).round() == 31.0
  expect steepest_degrees(heap(middle, Grains { coarse: 100_000 })).round() == 39.0
}

test "a heap in a corner stays in the tray, and doesn't wrap round to the other side" {
  bed = heap(cell_at(191, 0), Grains { fine: 30_000, coarse: 7_001 })
  expect bed.columns.sum(column => column.fine()) == 30_000
  expect bed.columns.sum(column => column.coarse()) == 7_001
  expect bed.columns[cell_at(0, 1)].height == 0
}

test "a slope at its limit stands, and one more grain brings it down" {
  var bed = Bed()
  bed.add(middle, Grains { fine: 60 })
  expect not bed.slump()
  bed.add(middle, Grains { fine: 1 })
  expect bed.slump()
}

test "a heap that had come to rest collapses again when it's undercut" {
  var bed = heap(middle, Grains { fine: 100_000 })
  peak = bed.columns[middle].height
  for x in 98..102 { _ = bed.remove(cell_at(x, 64), 1000) }
  bed.settle()
  expect bed.columns[middle].height < peak
  expect steepest_degrees(bed) < 31.0
}
