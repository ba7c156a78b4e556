fn coarse_over_fine() -> Column {
  var column = Column()
  column.add(Grains { fine: 1000 })
  column.add(Grains { coarse: 60 })
  column
}

test "what was poured last sets the slope" {
  var column = coarse_over_fine()
  expect column.coarseness() == 100 and column.repose() == 80
  column.add(Grains { fine: 30 })
  expect column.coarseness() == 50 and column.repose() == 70
  column.add(Grains { fine: 30 })
  expect column.height == 1120
}

test "digging takes the surface first, and uncovers what was buried" {
  var column = coarse_over_fine()
  expect column.remove(100) == Grains { fine: 40, coarse: 60 }
  expect column.coarseness() == 0 and column.height == 960
}

test "a thick layer stays pure until it has been dug through" {
  var column = coarse_over_fine()
  column.add(Grains { coarse: 440 })
  expect column.remove(400) == Grains { coarse: 400 } and column.coarseness() == 100
  expect column.remove(70) == Grains { coarse: 70 } and column.coarseness() == 50
}

test "a bare column gives nothing" {
  var column = Column()
  expect column.remove(5) == Grains {}
  expect column.coarseness() == 0
}
