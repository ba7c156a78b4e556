import ./setup { Setup }

test "a tray comes back with every grain and animal as it was" {
  var tray = Setup.riverbank.make(each(1, 2))
  for _ in 0..each(0, 1500) { tray.tick() }
  snapshot = json.try_decode<Snapshot>(json.encode(Snapshot.of_tray(tray))) else panic("it reads")
  restored = snapshot.restore(0)
  expect restored.sand.bed.columns == tray.sand.bed.columns and restored.sand.air == tray.sand.air
  expect restored.sand.stock == tray.sand.stock
  expect restored.larvae == tray.larvae and restored.colony == tray.colony
  expect (restored.ticks, restored.next_id) == (tray.ticks, tray.next_id)
}
