import random
import ../samples { dig, walk }
import ../sand/grid
import ../sand/sand { Sand }
import ./larva { Larva }
import ./pace { ticks_per_second }
import ./setup { Setup }
import ./site { Surroundings }
import ./snapshot { Snapshot }
import ./tray { Tray }

test "a path is thinned twice, and after that loses its oldest thousand points" {
  var travels = Travels(Vector {})
  walk(edit travels, 7999)
  expect travels.path.size == 4000 and travels.spacing == 3.6 and travels.start() == Vector {}
  for _ in 0..3 {
    full = copy travels.path
    walk(edit travels, 1)
    expect travels.path == full[1000..] + [full[3999] + Vector { x: 4.0 }]
    expect travels.spacing == 3.6 and travels.start() is none
    walk(edit travels, 999)
  }

  expect travels.distance == 4.0 * 10_999.0
}

test "a larva that roams a bare tray for an hour keeps its latest trail, and its whole length" {
  set_time_limit(120s)
  var tray = Setup.bare.make(1)
  tray.add_larva(grid.middle)
  for _ in 0..3600 * ticks_per_second { tray.tick() }
  travels = tray.larvae[0].travels
  path = travels.path
  expect 3000 <= path.size <= 4000 and travels.spacing == 3.6
  expect every i in 1..path.size { path[i - 1].distance_to(path[i]) < 4.0 }
  expect path[path.size - 1].distance_to(tray.larvae[0].position) < 3.6
  expect 6110 <= travels.centimeters() <= 6120
}

test "a pit is kept for as long as one point of the trail that dug it is" {
  last_point = each(999, 1000)
  var travels = Travels(Vector {})

  // Every fourth of these points outlasts the thinning.
  walk(edit travels, 3000)
  dig(edit travels, 4 * last_point - 3001 + each(1, 2, 3), meals: 2)
  while travels.dropped.points == 0 { walk(edit travels, 1) }
  expect travels.homes.size == (if last_point == 1000 { 1 } else { 0 })
  expect travels.pit_count() == 1 and travels.last_grievance() == :hunger
}

test "the trail that widens a pit counts as having dug it" {
  var travels = Travels(Vector {})
  walk(edit travels, 3900)
  travels.move_in(Pit { center: Vector {}, radius: 9.5 })
  walk(edit travels, 50)
  travels.widen(Pit { center: Vector {}, radius: 11.5 })
  walk(edit travels, 60)
  travels.move_out(:repairs)
  while travels.dropped.points == 0 { walk(edit travels, 1) }
  expect travels.homes.size == 1
  walk(edit travels, 1000)
  expect travels.homes.is_empty() and travels.last_grievance() == :repairs
}

data Move { roaming: u8, digging: u8, has_eaten: Bool }

// The walk only goes right, so a pit's trail has gone just when the path begins beyond its center.
test "the pits that are kept are the latest, and the rest are counted with their meals" (
  moves: List<Move>,
) {
  set_time_limit(120s)
  var travels = Travels(Vector {}), whole_life = List<(F64, Int)>()
  for move in moves {
    walk(edit travels, 20 * Int(move.roaming))
    meals = if move.has_eaten { 1 } else { 0 }
    dig(edit travels, Int(move.digging), meals: meals)
    whole_life.push((travels.path[travels.path.size - 1].x, meals))

    gone = max(whole_life.count(((x, _)) => x < travels.path[0].x), whole_life.size - 100)
    expect travels.homes.map(home => (home.pit.center.x, home.meals)) == whole_life[gone..]
    expect travels.dropped.pits == gone
    expect travels.dropped.meals == whole_life[..gone].sum(((_, eaten)) => eaten)
  }
}

test "only the latest hundred pits are kept, even while the whole trail is" {
  var travels = Travels(Vector {})
  for number in 1..=130 {
    dig(edit travels, 1, meals: if number is 30 | 31 { 1 } else { 0 })
    expect travels.homes.size == min(number, 100) and travels.pit_count() == number
  }

  expect travels.homes[0].pit.center.x == 4.0 * 31.0 and travels.start() == Vector {}
  expect travels.dropped == Dropped { pits: 30, meals: 1, left_for: :hunger }
}

// Travels as they were saved before any were dropped.
data OldHome is Json { pit: Pit, meals: Int = 0, left_for: Grievance? = none }
data OldTravels is Json { path: List<Vector>, homes: List<OldHome>, distance: F64, spacing: F64 }

// Saves a tray of one larva with these in place of its travels, and opens it again.
fn reopen_with(tray: Tray, travels: OldTravels) -> Tray {
  saved = json.encode(Snapshot.of_tray(tray))
  current = json.encode(tray.larvae[0].travels)
  expect saved.contains(current)
  json.decode<Snapshot>(saved.replace(current, json.encode(travels))).restore(0)
}

test "an old save with 250 pits and a coarse trail keeps 100 pits, and goes on at 3.6 cells" {
  var before = Setup.level.make(1)
  before.add_larva(grid.middle)
  while before.larvae[0].travels.last_grievance() is none { before.tick() }

  pit = Pit { center: grid.middle, radius: 9.5 }
  coarse = OldTravels {
    path: List.filled_by(3995, i => grid.middle + Vector { x: 14.4 * F64(i % 2) }),
    homes: List.filled_by(250, i => OldHome {
      pit,
      meals: if i is 149 | 150 { 1 } else { 0 },
      left_for: :hunger,
    }),
    distance: 80_000.0,
    spacing: 14.4,
  }

  var tray = reopen_with(before, coarse)
  expect tray.sand.bed.columns == before.sand.bed.columns and tray.larvae.size == 1
  opened = copy tray.larvae[0].travels
  expect opened.path == coarse.path and opened.centimeters() == 16_000
  expect opened.homes.size == 100 and opened.homes[0].meals == 1
  expect opened.dropped == Dropped { pits: 150, meals: 1, left_for: :hunger }

  while tray.larvae[0].pit() is none { tray.tick() }
  travels = tray.larvae[0].travels
  expect travels.pit_count() == 251 and travels.homes.size == 100
  expect travels.path[..2995] == coarse.path[1000..] and travels.path.size > 3030
  expect every i in 2996..travels.path.size {
    3.6 <= travels.path[i - 1].distance_to(travels.path[i]) < 4.0
  }
}

test "an old save's pits are never dropped before their trail, nor long after it" {
  set_time_limit(120s)
  var tray = Setup.level.make(each(1, 2))
  tray.add_larva(grid.middle)
  for _ in 0..4 {
    for _ in 0..10 * 60 * ticks_per_second { tray.tick() }
    truth = tray.larvae[0].travels
    homes = reopen_with(tray, json.decode<OldTravels>(json.encode(truth))).larvae[0].travels.homes
    expect homes.size == truth.homes.size and truth.start() is not none
    expect every i, home in homes { 0 <= home.last_point - truth.homes[i].last_point < 300 }
  }
}

fn carry(edit travels: Travels, cells: F64) {
  from = copy travels.path[travels.path.size - 1]
  travels.note_carry(from, from + Vector { x: cells })
}

fn ends_of_carries(travels: Travels) -> List<(Vector, Vector)> {
  travels.carries.map(place => (travels.path[place - 1], travels.path[place]))
}

test "a carry begins where the larva was, adds no distance, and is none if it goes nowhere" {
  (here, there) = (Vector { x: 0.5 }, Vector { x: 100.0 })
  var travels = Travels(Vector {})
  travels.note_step(Vector {}, here)
  travels.note_carry(here, here)
  expect travels.path.size == 1 and travels.carries.is_empty()
  travels.note_carry(here, there)
  expect ends_of_carries(travels) == [(here, there)] and travels.distance == 0.5
}

test "a carry has the same ends after two thinnings, and goes with the point where it began" {
  var travels = Travels(Vector {})

  // Some of these carries come just as the path is full.
  walk(edit travels, each(0, 1, 2, 3, 3995, 3996, 3997, 3998, 3999, 4000, 5999, 7998, 7999))
  carry(edit travels, 100.0)
  [(from, to)] = ends_of_carries(travels) else panic("there's one carry")
  expect to.x == from.x + 100.0
  while travels.path[0].x <= from.x {
    expect ends_of_carries(travels) == [(from, to)]
    walk(edit travels, 1)
  }

  expect travels.carries.is_empty() and travels.spacing == 3.6
}

data Leg { roaming: u8, carries: u8 }

// The walk only goes right, so a carry is still there just when the path begins no further on.
test "the carries that are kept are those whose trail is, each with both its ends" (
  legs: List<Leg>,
) {
  set_time_limit(120s)
  var travels = Travels(Vector {}), whole_life = List<(Vector, Vector)>()
  for leg in legs {
    walk(edit travels, 20 * Int(leg.roaming))
    for _ in 0..Int(leg.carries) {
      from = copy travels.path[travels.path.size - 1]
      whole_life.push((from, from + Vector { x: 100.0 }))
      carry(edit travels, 100.0)
    }

    expect ends_of_carries(travels) == whole_life.filter(((from, _)) => from.x >= travels.path[0].x)
  }
}

test "a path that's nothing but carries can't be thinned, and loses its oldest part" {
  var travels = Travels(Vector {})
  for _ in 0..4000 { carry(edit travels, 1.0) }
  expect travels.path.size == 3001 and travels.carries.size == 3000
  expect travels.path[0].x == 1000.0 and travels.distance == 0.0
}

test "a pit that its owner was lifted out of is dropped with its own trail" {
  var travels = Travels(Vector {})
  travels.move_in(Pit { center: Vector {}, radius: 9.5 })
  walk(edit travels, 10)
  travels.lift_out()
  carry(edit travels, 100.0)
  while travels.dropped.points == 0 { walk(edit travels, 1) }
  expect travels.homes.is_empty() and travels.pit_count() == 1
}

test "a larva that's carried 100 cells over a bare tray has those dashes until they're dropped" {
  set_time_limit(120s)
  (here, there) = (Vector { x: 40.0, y: 64.0 }, Vector { x: 140.0, y: 64.0 })
  var larva = Larva(0, "Moss", here, 0.0), sand = Sand(), rng = random.new(1)
  larva.lift()
  larva.carry_to(there)
  while larva.travels.dropped.points == 0 {
    expect ends_of_carries(larva.travels) == [(here, there)]
    _ = larva.tick(Surroundings {}, edit sand, edit rng)
  }

  expect larva.travels.spacing == 3.6 and larva.travels.carries.is_empty()
}
