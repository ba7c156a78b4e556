import ./landscape
import ./measures { count_grains, is_at_rest, is_level_at, steepest_degrees }

test "flicked sand is in the air for a while, and then lands where it was thrown" {
  (from, to) = (Vector { x: 20.5, y: 20.5 }, Vector { x: 45.5, y: 20.5 })
  var sand = Sand()
  sand.pour(from, Grains { coarse: 50 })
  sand.flick(from, to, 30)
  for _ in 0..17 { sand.advance() }
  expect sand.column_under(from).height == 20 and sand.column_under(to).height == 0
  sand.advance()
  expect sand.air.is_empty()
  expect [-1.0, 0.0, 1.0].map(x => sand.column_under(to + Vector { x }).coarse()) == [3, 10, 3]
}

test "sand that's thrown past the wall stays in the tray" {
  var sand = Sand()
  sand.pour(grid.middle, Grains { fine: 40 })
  sand.flick(grid.middle, Vector { x: 900.0, y: -900.0 }, 40)
  for _ in 0..60 { sand.advance() }
  corner = [(190, 0), (191, 0), (190, 1), (191, 1)]
  expect corner.sum(((x, y)) => sand.bed.columns[grid.cell_at(x, y)].height) == 40
}

test "a column that's up to the brim takes no more" {
  var sand = Sand()
  sand.pour(grid.middle, Grains { fine: brim })
  sand.pour(grid.middle, Grains { coarse: 5 })
  expect sand.stock == Grains { fine: brim }
}

type Spot = Int where -2 <= it <= 6
type Move = shove(Spot, Spot, u8) | flick(Spot, Spot, u8) | wait

fn point(spot: Spot) -> Vector { Vector { x: F64(spot), y: F64(spot % 3) } }

test "any digging keeps every grain, and the ticks alone bring it to rest" (moves: List<Move>) {
  set_time_limit(120s)
  var sand = Sand()
  sand.pour(point(1), Grains { fine: 900 })
  sand.pour(point(2), Grains { coarse: 700 })
  for move in moves {
    match move {
      :shove(from, to, count) => sand.shove(point(from), point(to), count)
      :flick(from, to, count) => sand.flick(point(from), point(to), count)
      :wait => sand.advance()
    }
  }

  expect count_grains(sand) == Grains { fine: 900, coarse: 700 }
  for _ in 0..60 { sand.advance() }
  expect sand.air.is_empty() and steepest_degrees(sand.bed) < 38.7
  expect is_at_rest(sand.bed)
}

fn shaken(take sand: Sand) -> Sand {
  sand.shake()
  sand
}

// How far apart the cells with the most and the least of something are.
fn spread(sand: Sand, measure: fn(Column) -> Int) -> Int {
  amounts = sand.bed.columns.map(measure).sorted()
  amounts[amounts.size - 1] - amounts[0]
}

test "a shake gives every cell the average depth, and another leaves it so" {
  once = shaken(landscape.lay(point => Grains { fine: if point.x < 96.0 { 1000 } else { 1200 } }))
  expect is_level_at(once, 1100)
  expect shaken(once) == once
}

test "a shake mixes coarse sand through every cell, on its surface and beneath" {
  sand = landscape.lay(point => Grains { fine: 900, coarse: if point.x < 96.0 { 600 } else { 0 } })
  for column in shaken(sand).bed.columns {
    expect column.fine() == 900 and column.coarse() == 300
    expect column.surface == Grains { fine: 45, coarse: 15 }
  }
}

test "grains that don't divide evenly are all kept, and no two cells differ by more than one" {
  fine = each(0, 1, 12_288, 24_575, 59 * 24_576 + 20_000, 26_704_499)
  coarse = each(0, 1, 12_288, 24_575, 354_599)
  var sand = Sand()
  sand.pour(grid.middle, Grains { fine, coarse })
  sand.shake()
  expect count_grains(sand) == Grains { fine, coarse } and is_at_rest(sand.bed)
  expect spread(sand, column => column.height) == min((fine + coarse) % 24_576, 1)
  expect spread(sand, column => column.fine()) <= 1 and spread(sand, column => column.coarse()) <= 1
  expect spread(sand, column => column.surface.coarse) <= 1
}

test "a mere dusting is mixed all over the tray" {
  var sand = Sand()
  sand.pour(grid.middle, Grains { fine: 6144, coarse: 6144 })
  for row in shaken(sand).bed.columns.chunks(grid.width) {
    expect 24 <= row.sum(column => column.fine()) <= 72
    expect 24 <= row.sum(column => column.coarse()) <= 72
  }
}

test "sand that's in the air is shaken in, and doesn't land afterward" {
  var sand = landscape.level(1100)
  sand.flick(grid.middle, Vector { x: 20.0, y: 20.0 }, 600)
  sand.shake()
  for _ in 0..60 { sand.advance() }
  expect is_level_at(sand, 1100)
}

test "a tray that has been heaped over the brim loses nothing by a shake" {
  expect is_level_at(shaken(landscape.level(2430)), 2430)
}
