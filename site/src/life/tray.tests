import ../samples { at, jar_up, moss_in_wait, pass, tray_of }
import ../sand/grains { Grains }
import ../sand/landscape
import ../sand/measures { count_grains, is_at_rest, is_level_at, steepest_degrees }
import ../sand/sand { brim }
import ./pace { ticks_per_second }
import ./setup { Setup }

fn crowded(seed: Int) -> Tray {
  var tray = tray_of(
    landscape.lay(point => Grains { fine: 900, coarse: (point.x / 16.0).to_int_clamped(0, 12) }),
    seed: seed,
  )
  for i in 0..most_larvae { tray.add_larva(at(50 + 30 * (i % 4), 40 + 24 * (i / 4))) }
  tray
}

test "a busy tray keeps every grain, and its slopes come to rest once the animals stop" {
  var tray = crowded(each(1, 2))
  tray.set_traffic(:swarm)
  tray.toggle_door(at(0, 60))
  before = count_grains(tray.sand)
  for _ in 0..12 {
    pass(edit tray, 5)
    expect count_grains(tray.sand) == before
  }

  for _ in 0..5 * ticks_per_second { tray.let_sand_fall() }
  expect tray.sand.air.is_empty() and steepest_degrees(tray.sand.bed) < 38.7
  expect is_at_rest(tray.sand.bed)
}

test "a heap up to the brim, or a hole down to the boards, comes to rest in twenty seconds" {
  set_time_limit(120s)
  (depth, flow) = each((0, Flow.fine), (0, Flow.coarse), (2400, Flow.out))
  var tray = tray_of(landscape.level(depth))
  for _ in 0..10 * ticks_per_second {
    tray.sweep(:bucket, flow, grid.middle, grid.middle)
    tray.tick()
  }

  expect not is_at_rest(tray.sand.bed)
  pass(edit tray, 20)
  expect is_at_rest(tray.sand.bed)
}

fn count_driven_out(take tray: Tray) -> Int {
  pass(edit tray, 200).count(report => report.news == :left(:repairs))
}

test "neighbors' sand drives larvae out of a crowd, and never troubles one that's alone" {
  seed = each(1, 2)
  var alone = tray_of(landscape.level(1100), seed: seed)
  alone.add_larva(grid.middle)
  expect count_driven_out(alone) == 0
  expect count_driven_out(crowded(seed)) >= 3
}

// Counts the meals of a larva on the ants' path, with or without others between it and the door.
fn meals_downstream(seed: Int, has_rivals: Bool) -> Int {
  var tray = tray_of(landscape.level(1100), seed: seed)
  tray.add_larva(grid.middle)
  if has_rivals {
    for i in 0..6 { tray.add_larva(at(25 + 25 * (i % 2), 44 + 20 * (i / 2))) }
  }

  pass(edit tray, 25)
  tray.toggle_door(at(0, 64))
  pass(edit tray, 50).count(report => report.news == :caught and report.larva.id == 0)
}

test "pits near the door intercept the meals of a pit behind them" {
  seeds = [0, 1, 2, 3, 4, 5]
  expect 2 * seeds.sum(seed => meals_downstream(seed, true))
    < seeds.sum(seed => meals_downstream(seed, false))
}

test "a larva that's well fed emerges once, and leaves the tray" {
  var tray = tray_of(landscape.level(1100))
  tray.add_larva(grid.middle)
  tray.set_traffic(:swarm)
  tray.toggle_door(at(96, 0))
  var reports = List<Report>()
  while not tray.larvae.is_empty() { reports.append(tray.tick()) }
  expect tray.fliers.size == 1 and tray.ticks < 300 * ticks_per_second
  reports.append(pass(edit tray, 12))
  expect tray.fliers.is_empty()
  expect reports.count(report => report.news == :emerged) == 1 and tray.larvae.is_empty()
  expect reports.count(report => report.news == :caught) == 6 and tray.colony.caught == 6
}

test "nobody in a full tray gets stuck: each larva eats six ants, and emerges once" {
  set_time_limit(120s)
  var tray = crowded(1), reports = List<Report>()
  tray.set_traffic(:swarm)
  for door in [at(0, 64), at(96, 0)] { tray.toggle_door(door) }
  while not tray.larvae.is_empty() {
    reports.append(tray.tick())
    expect tray.ticks < 20 * 60 * ticks_per_second
  }

  for id in 0..12 {
    news = reports.filter(report => report.larva.id == id).map(report => report.news)
    expect news.count(it => it == :caught) == 6 and news.find(:emerged) == news.size - 1
  }
}

test "a newcomer digs close to where it was set down" {
  var tray = tray_of(landscape.level(1100), seed: each(0..20))
  tray.add_larva(grid.middle)
  [report] = pass(edit tray, 12) else panic("it settles once")
  expect report.larva.travels.homes[0].pit.center.distance_to(grid.middle) < 11.0
}

test "a thirteenth larva is refused" {
  var tray = crowded(1)
  expect tray.add_larva(grid.middle) is none and tray.larvae.size == 12
}

test "a shake fills a jarred larva's three pits, and leaves them in its travels" {
  var tray = moss_in_wait(0)
  while tray.larvae[0].travels.pit_count() < 3 or not tray.larvae[0].is_hunting() { tray.tick() }
  jar_up(edit tray, 1)
  pass(edit tray, 5)
  jarred = copy tray.jar
  tray.shake()
  expect is_level_at(tray.sand, 1100)
  expect tray.jar == jarred and tray.jar[0].travels.homes.size == 3
  expect tray.journal.notes[0].text == "The tray was shaken level."
}

test "a larva repairs a pit that a shake has filled, and tires of it in about six seconds" {
  var tray = moss_in_wait(0)
  pass(edit tray, 5)
  before = copy tray.larvae[0]
  expect before.stage is :waiting(_) and before.memory.repairs.is_empty()
  tray.shake()
  expect tray.larvae == [before]
  tray.tick()
  expect tray.larvae[0].stage is :repairing(_) and pass(edit tray, 5).is_empty()
  expect pass(edit tray, 1).map(report => report.news) == [:left(:repairs)]
}

test "a busy tray that's shaken again and again keeps every grain, and its larvae all fly" {
  set_time_limit(120s)
  var tray = crowded(1)
  tray.set_traffic(:swarm)
  for door in [at(0, 64), at(96, 0)] { tray.toggle_door(door) }
  grains = count_grains(tray.sand)
  for seconds in 3..15 {
    pass(edit tray, seconds)
    tray.shake()
    expect count_grains(tray.sand) == grains and tray.sand.air.is_empty()
  }

  while not tray.larvae.is_empty() {
    tray.tick()
    expect tray.ticks < 20 * 60 * ticks_per_second
  }
}

test "pouring, scooping or brushing counts as a change exactly when it moves a grain" {
  tray = each(
    Setup.bare.make(1),
    Setup.level.make(1),
    Setup.riverbank.make(1),
    tray_of(landscape.level(brim)),
  )
  for spout in Spout.all {
    for flow in [Flow.level, :fine, :coarse, :out] {
      var swept = copy tray
      swept.sweep(spout, flow, Vector { x: 30.0, y: 48.0 }, Vector { x: 42.0, y: 48.0 })
      expect swept.edits == if swept.sand.bed.columns == tray.sand.bed.columns { 0 } else { 1 }
    }
  }
}
