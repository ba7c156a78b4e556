import ./measures { steepest_degrees }

const center = cell_at(96, 64)

fn heap(cell: Cell, grains: Grains) -> Bed {
  var bed = Bed()
  bed.add(cell, grains)
  bed.settle()
  bed
}

test "fine sand settles at 31°, and coarse sand at 39°" {
  expect steepest_degrees(heap(center, Grains { fine: 100_000 })).round() == 31.0
  expect steepest_degrees(heap(center, Grains { coarse: 100_000 })).round() == 39.0
}

test "a heap in a corner stays in the tray, and doesn't wrap round to the other side" {
  bed = heap(cell_at(191, 0), Grains { fine: 30_000, coarse: 7_001 })
  expect bed.columns.sum(column => column.fine()) == 30_000
  expect bed.columns.sum(column => column.coarse()) == 7_001
  expect bed.columns[cell_at(0, 1)].height == 0
}

test "a slope at its limit stands, and one more grain brings it down" {
  var bed = Bed()
  bed.add(center, Grains { fine: 60 })
  expect not bed.slump()
  bed.add(center, Grains { fine: 1 })
  expect bed.slump()
}

test "a heap that had come to rest collapses again when it's undercut" {
  var bed = heap(center, Grains { fine: 100_000 })
  peak = bed.columns[center].height
  for x in 98..102 { _ = bed.remove(cell_at(x, 64), 1000) }
  bed.settle()
  expect bed.columns[center].height < peak
  expect steepest_degrees(bed) < 31.0
}
