// Keepsakes, larvae and trays for tests, with numbers that are easy to work with.
import json
import random
import ./keepsake { Dot, Keepsake, Stay }
import ./life/ant { Ant }
import ./life/colony { Colony }
import ./life/larva { Larva, cocoon_ticks }
import ./life/pace { ticks_per_second }
import ./life/pit { Pit }
import ./life/setup { Setup }
import ./life/site { Surroundings }
import ./life/snapshot { Snapshot }
import ./life/travels { Travels }
import ./life/tray { Contents, Report, Tray }
import ./sand/grid
import ./sand/landscape
import ./sand/sand { Sand }
import ./sand/vector { Vector }

// A larva that went right along the top, dug once in vain, and then fed well further down.
pub fn sample(name: Str, day: Int) -> Keepsake {
  Keepsake {
    name,
    emerged_at: Moment.checked_from_ms(1_800_000_000_000 + day * 86_400_000) else panic("it fits"),
    lifetime_ticks: 5550,
    centimeters: 148,
    path: [
      Dot { x: 400, y: 300 },
      Dot { x: 900, y: 300 },
      Dot { x: 1400, y: 300 },
      Dot { x: 1400, y: 900 },
    ],
    stays: [
      Stay { center: Dot { x: 900, y: 300 }, radius: 95, meals: 0, ending: :hunger },
      Stay { center: Dot { x: 1400, y: 900 }, radius: 135, meals: 6, ending: :cocoon },
    ],
  }
}

// It has been fed by hand, and has a second left in its cocoon.
pub fn about_to_emerge(id: Int, name: Str) -> Larva {
  var larva = Larva(id, name, grid.middle, 0.0), sand = landscape.level(1000), rng = random.new(3)
  while larva.stage != :cocooned(cocoon_ticks - 30) {
    _ = larva.tick(Surroundings {}, edit sand, edit rng)
    _ = larva.try_catch(larva.position)
    sand.advance()
  }

  larva
}

// The same larva with another past. Its fields are private, so this goes by way of its JSON.
pub fn with_travels(larva: Larva, travels: Travels) -> Larva {
  json.decode<Larva>(json.encode(larva).replace(json.encode(larva.travels), json.encode(travels)))
}

pub fn renumbered(larva: Larva, id: Int) -> Larva {
  json.decode<Larva>(json.encode(larva).replace("\"id\":{larva.id},", "\"id\":{id},"))
}

// Goes along the x axis, far enough for each step to be a point.
pub fn walk(edit travels: Travels, steps: Int) {
  for _ in 0..steps {
    from = copy travels.path[travels.path.size - 1]
    travels.note_step(from, from + Vector { x: 4.0 })
  }
}

// Digs a pit in so many steps, eats in it, and leaves it hungry. Its center is where the steps end.
pub fn dig(edit travels: Travels, steps: Int, meals: Int = 0) {
  center = travels.path[travels.path.size - 1] + Vector { x: 4.0 * F64(steps) }
  travels.move_in(Pit { center, radius: 9.5 })
  walk(edit travels, steps)
  for _ in 0..meals { travels.note_meal() }
  travels.move_out(:hunger)
}

pub fn at(x: Int, y: Int) -> Vector { Vector { x: F64(x), y: F64(y) } }

pub fn pass(edit tray: Tray, seconds: Int) -> ignorable List<Report> {
  var reports = List<Report>()
  for _ in 0..seconds * ticks_per_second { reports.append(tray.tick()) }
  reports
}

// The tray after it has been saved as text, and read back.
pub fn reloaded(tray: Tray, seed: Int = 0) -> Tray {
  json.decode<Snapshot>(json.encode(Snapshot.of_tray(tray))).restore(seed)
}

// A save of level sand, with just these larvae.
pub fn level_sand_with(larvae: [Larva]) -> Snapshot {
  Snapshot { ..Snapshot.of_tray(Setup.level.make(1)), larvae }
}

// A tray of just this sand and these larvae, with no notes, no changes and no time on its clock.
pub fn tray_of(take sand: Sand, take larvae: List<Larva> = [], seed: Int = 1) -> Tray {
  Tray.resume(Contents { sand, next_id: larvae.size, larvae }, seed)
}

// The same tray, restored with no doors and with just these ants, which are heading right.
pub fn with_ants(tray: Tray, places: [Vector]) -> Tray {
  ants = json.encode(places.map(place => Ant(place, 0.0)))
  colony = json.decode<Colony>("\{\"ants\":{ants},\"entered\":{places.size}}")
  Snapshot { ..Snapshot.of_tray(tray), colony }.restore(1)
}

// Level sand, where Moss has eaten so many ants in its first pit, at (60, 64), and lies in wait.
pub fn moss_in_wait(meals: Int) -> Tray {
  var sand = landscape.level(1100), rng = random.new(1)
  var larva = Larva(0, "Moss", at(60, 64), 0.0)
  while larva.pit() is none { _ = larva.tick(Surroundings {}, edit sand, edit rng) }

  // The pit that it has just begun is moved, by way of its JSON.
  center = larva.pit()?.center else panic("it's digging")
  larva =
    json.decode<Larva>(json.encode(larva).replace(json.encode(center), json.encode(at(60, 64))))
  while larva.meals < meals or larva.stage is not :waiting(_) {
    _ = larva.tick(Surroundings {}, edit sand, edit rng)
    if larva.meals < meals { _ = larva.try_catch(larva.position) }
    sand.advance()
  }

  for _ in 0..5 * ticks_per_second { sand.advance() }
  tray_of(sand, [larva])
}

// Moss has gone hungry, and has been roaming for ten seconds.
pub fn moss_on_the_move() -> Tray {
  var tray = moss_in_wait(0)
  pass(edit tray, 50)
  tray
}

// Puts the first so many of the tray's larvae in the jar.
pub fn jar_up(edit tray: Tray, count: Int) {
  for _ in 0..count {
    tray.lift(tray.larvae[0].position)
    tray.put_in_jar()
  }
}
