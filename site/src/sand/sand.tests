import ./measures { count_grains, is_at_rest, steepest_degrees }

test "flicked sand is in the air for a while, and then lands where it was thrown" {
  (from, to) = (Vector { x: 20.5, y: 20.5 }, Vector { x: 45.5, y: 20.5 })
  var sand = Sand()
  sand.pour(from, Grains { coarse: 50 })
  sand.flick(from, to, 30)
  for _ in 0..17 { sand.advance() }
  expect sand.column_under(from).height == 20 and sand.column_under(to).height == 0
  sand.advance()
  expect sand.air.is_empty()
  expect [-1.0, 0.0, 1.0].map(x => sand.column_under(to + Vector { x }).coarse()) == [3, 10, 3]
}

test "sand that's thrown past the wall stays in the tray" {
  var sand = Sand()
  sand.pour(grid.middle, Grains { fine: 40 })
  sand.flick(grid.middle, Vector { x: 900.0, y: -900.0 }, 40)
  for _ in 0..60 { sand.advance() }
  corner = [(190, 0), (191, 0), (190, 1), (191, 1)]
  expect corner.sum(((x, y)) => sand.bed.columns[grid.cell_at(x, y)].height) == 40
}

test "a column that's up to the brim takes no more" {
  var sand = Sand()
  sand.pour(grid.middle, Grains { fine: brim })
  sand.pour(grid.middle, Grains { coarse: 5 })
  expect sand.stock == Grains { fine: brim }
}

type Spot = Int where -2 <= it <= 6
type Move = shove(Spot, Spot, u8) | flick(Spot, Spot, u8) | wait

fn point(spot: Spot) -> Vector { Vector { x: F64(spot), y: F64(spot % 3) } }

test "any digging keeps every grain, and the ticks alone bring it to rest" (moves: List<Move>) {
  set_time_limit(120s)
  var sand = Sand()
  sand.pour(point(1), Grains { fine: 900 })
  sand.pour(point(2), Grains { coarse: 700 })
  for move in moves {
    match move {
      :shove(from, to, count) => sand.shove(point(from), point(to), count)
      :flick(from, to, count) => sand.flick(point(from), point(to), count)
      :wait => sand.advance()
    }
  }

  expect count_grains(sand) == Grains { fine: 900, coarse: 700 }
  for _ in 0..60 { sand.advance() }
  expect sand.air.is_empty() and steepest_degrees(sand.bed) < 38.7
  expect is_at_rest(sand.bed)
}
