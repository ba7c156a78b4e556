// Pouring, scooping and smoothing over a round patch of the tray.
import ./grains { Count, Grains }
import ./grid
import ./sand { Sand }
import ./vector { Vector }

pub type Flow = fine | coarse | out | level

// Whether this flow may change the tray's stock of grains in this way.
pub spec fn Flow.allows(self, before: Grains, after: Grains) -> Bool {
  match self {
    :fine => after.fine >= before.fine and after.coarse == before.coarse
    :coarse => after.fine == before.fine and after.coarse >= before.coarse
    :out => after.fine <= before.fine and after.coarse <= before.coarse
    :level => after == before
  }
}

// How many grains more or fewer there are.
spec fn grains_between(before: Grains, after: Grains) -> Int {
  (after.fine + after.coarse - before.fine - before.coarse).abs()
}

// `rate` is how many grains a tick reach the cell in the middle.
pub table Spout | label: Str | radius: F64 | rate: F64 {
  pinch         | "Pinch"    | 3.0         | 48.0
  cup           | "Cup"      | 8.0         | 26.0
  bucket        | "Bucket"   | 22.0        | 30.0
}

// One tick of flow, all along the way that the spout has moved, so a quick stroke has no gaps.
// Returns whether it added, took or moved any grain.
pub fn Spout.sweep(self, flow: Flow, from: Vector, to: Vector, edit sand: Sand) -> ignorable Bool {
  claim flow.allows(old sand.stock, sand.stock)
  claim if flow != :level { result == (sand.stock != old sand.stock) }

  stops = (from.distance_to(to) / (0.5 * @radius)).ceil().to_int_clamped(1, 200)
  rate = max(@rate / F64(stops), 0.5 * @rate)
  var grains = 0
  for stop in 1..=stops {
    center = from + (to - from) * (F64(stop) / F64(stops))
    grains += @hold(flow, center, rate, edit sand)
  }

  grains > 0
}

// Returns how many grains it added, took or moved.
fn Spout.hold(self, flow: Flow, center: Vector, rate: F64, edit sand: Sand) -> Int {
  claim flow.allows(old sand.stock, sand.stock)
  claim if flow != :level { result == grains_between(old sand.stock, sand.stock) }

  var grains = 0
  first = grid.cell_under(center - Vector { x: @radius, y: @radius })
  last = grid.cell_under(center + Vector { x: @radius, y: @radius })
  for y in grid.y_of(first)..=grid.y_of(last) {
    for x in grid.x_of(first)..=grid.x_of(last) {
      point = grid.center_of(grid.cell_at(x, y))
      nearness = 1.0 - (point.distance_to(center) / @radius).powi(2)
      if nearness <= 0.0 { continue }
      count: Count = (rate * nearness * nearness).round().to_int_clamped(0, 1000)
      grains += match flow {
        :fine => sand.pour(point, Grains { fine: count })
        :coarse => sand.pour(point, Grains { coarse: count })
        :out => sand.scoop(point, count)
        :level => smooth(point, @radius, nearness, edit sand)
      }
    }
  }

  grains
}

// Pushes sand to lower ground, both near at hand and further off. Returns how many grains moved.
fn smooth(point: Vector, radius: F64, strength: F64, edit sand: Sand) -> Int {
  claim sand.stock == old sand.stock

  var moved = 0
  for reach in [(0.5 * radius).round(), (0.2 * radius).ceil(), 1.0] {
    for step in [
      Vector { x: reach },
      Vector { x: -reach },
      Vector { y: reach },
      Vector { y: -reach },
    ] {
      drop = sand.column_under(point).height - sand.column_under(point + step).height
      count = (0.12 * strength * F64(drop)).round().to_int_clamped(0, 100)
      if count == 0 { continue }
      sand.shove(point, point + step, count)
      moved += count
    }
  }

  moved
}

test "a quick stroke leaves an unbroken line, no wider than the spout" {
  var sand = Sand()
  Spout.pinch.sweep(:coarse, Vector { x: 10.0, y: 50.5 }, Vector { x: 150.0, y: 50.5 }, edit sand)
  expect every x in 11..150 { sand.bed.columns[grid.cell_at(x, 50)].coarse() > 0 }
  expect every x in 0..grid.width { sand.bed.columns[grid.cell_at(x, 53)].height == 0 }
  expect sand.stock.fine == 0
}

test "a scoop takes back what the same spout poured, even in a corner" {
  var sand = Sand()
  Spout.bucket.sweep(:fine, Vector {}, Vector {}, edit sand)
  expect sand.stock.fine > 0
  Spout.bucket.sweep(:out, Vector {}, Vector {}, edit sand)
  expect sand.stock == Grains {}
}

test "smoothing flattens a heap, and keeps its grains" {
  var sand = Sand()
  sand.pour(grid.middle, Grains { fine: 20_000 })
  sand.settle()
  peak = sand.column_under(grid.middle).height
  for _ in 0..30 {
    Spout.bucket.sweep(:level, grid.middle, grid.middle, edit sand)
  }

  expect sand.column_under(grid.middle).height < peak / 10
  expect sand.bed.columns.sum(column => column.height) == 20_000
}
