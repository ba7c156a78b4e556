import ../keepsake { Keepsake }
import ../samples { about_to_emerge, at, jar_up, moss_in_wait, pass, reloaded, tray_of, with_ants }
import ../sand/measures { count_grains }
import ../sand/landscape
import ./colony { Colony }
import ./setup { Setup }
import ./tray { Tray }

type Lifted = nothing | larva | ant

fn lifted(take tray: Tray, aim: Vector) -> Lifted {
  tray.lift(aim)
  match tray.held() {
    some(:larva(_)) => :larva
    some(:ant(_)) => :ant
    none => :nothing
  }
}

test "the nearest animal within six cells is lifted, and a larva wins a tie" {
  (to_ant, to_larva, expected) = each(
    (3.0, 5.0, Lifted.ant),
    (4.0, 4.0, :larva),
    (5.0, 3.0, :larva),
    (7.0, 7.0, :nothing),
    (6.0, 7.0, :ant),
    (7.0, 6.0, :larva),
    (6.02, 6.02, :nothing),
  )
  tray = moss_in_wait(0)
  aim = tray.larvae[0].position + Vector { x: to_larva }
  expect lifted(with_ants(tray, [aim + Vector { y: to_ant }]), aim) == expected
}

test "nothing is lifted if the nearest is eating or in its cocoon" {
  var larva = moss_in_wait(0).larvae[0]
  expect larva.try_catch(larva.position)
  busy = each(larva, about_to_emerge(0, "Moss"))
  aim = busy.position + Vector { x: 2.0 }
  tray = tray_of(landscape.level(1100), [busy])
  expect lifted(with_ants(tray, [aim + Vector { x: 5.0 }]), aim) == :nothing
  expect lifted(with_ants(tray, [aim + Vector { x: 1.0 }]), aim) == :ant
}

test "a larva is carried without moving a grain, and its time stands still meanwhile" {
  var tray = moss_in_wait(0)
  before = copy tray
  tray.lift(tray.larvae[0].position)
  held = copy tray.held_larva
  expect tray.larvae.is_empty() and tray.population() == 1

  var paused = copy tray
  paused.set_down(at(140, 64))
  expect paused.sand == before.sand and paused.larvae.map(it => it.position) == [at(140, 64)]

  pass(edit tray, 60)
  expect tray.held_larva == held and held?.larva.age == before.larvae[0].age
}

test "a held ant isn't caught, and is counted once when it is" {
  var tray = with_ants(moss_in_wait(0), [at(120, 30)])
  tray.lift(at(120, 30))
  pass(edit tray, 10)
  expect (tray.colony.caught, tray.colony.entered) == (0, 1)
  tray.set_down(tray.larvae[0].position)
  tray.tick()
  expect (tray.colony.caught, tray.colony.entered) == (1, 1)
}

test "an ant that's set down walks on the way that it was heading" {
  var tray = with_ants(Setup.level.make(1), [at(20, 30)])
  tray.lift(at(20, 30))
  tray.set_down(at(150, 100))
  pass(edit tray, 1)
  expect tray.colony.ants[0].position.distance_to(at(161, 100)) < 2.0
}

test "an animal that's set down on a wall is still in the tray" {
  var tray = with_ants(moss_in_wait(0), [at(120, 30)])
  for from in [at(120, 30), tray.larvae[0].position] {
    tray.lift(from)
    tray.set_down(at(0, 0))
  }

  expect tray.larvae[0].position == at(3, 3) and not tray.colony.ants[0].has_left()
}

test "what's put back, or saved while it's held, is where it was, and a larva has lost its pit" {
  before = with_ants(moss_in_wait(0), [at(120, 30)])
  is_larva = each(true, false)
  var tray = copy before
  tray.lift(if is_larva { before.larvae[0].position } else { at(120, 30) })
  expect tray.is_holding()
  if each(true, false) { tray.put_back() } else { tray = reloaded(tray, seed: 7) }
  [larva] = tray.larvae else panic("it's there once")
  expect not tray.is_holding() and tray.colony == before.colony
  expect larva.position == before.larvae[0].position and larva.travels.carries.is_empty()
  expect (larva.pit() is none) == is_larva
}

test "a held larva counts toward the twelve, and full tweezers lift nothing more" {
  var tray = Setup.crowd.make(1)
  for _ in 0..2 { tray.lift(tray.larvae[0].position) }
  expect tray.held_larva?.larva.id == 0
    and tray.larvae.size == 11
    and tray.add_larva(at(20, 20)) is none
}

test "a new tray gets only as many larvae as the jar and the tweezers leave room for" {
  (in_jar, is_one_held, setup, expected) = each(
    (3, false, Setup.crowd, (9, 3)),
    (11, true, Setup.riverbank, (0, 12)),
    (8, true, Setup.riverbank, (3, 9)),
    (2, false, Setup.riverbank, (5, 2)),
  )
  var before = Setup.crowd.make(1)
  jar_up(edit before, in_jar)
  if is_one_held { before.lift(before.larvae[0].position) }
  var tray = setup.replace(before, 2)
  expect (tray.larvae.size, tray.jar.size) == expected and not tray.is_holding()
  expect tray.jar[..in_jar] == before.jar
  expect Set.of((tray.larvae + tray.jar).map(it => it.name)).size == expected.0 + expected.1
  expect (tray.add_larva(at(20, 20)) is none) == (expected.0 + expected.1 == 12)
}

test "the jar refuses an ant, which stays held, and goes with the old tray" {
  var tray = with_ants(Setup.level.make(1), [at(20, 30)])
  tray.lift(at(20, 30))
  tray.put_in_jar()
  expect tray.is_holding() and tray.jar.is_empty()
  expect Setup.level.replace(tray, 2).colony == Colony()
}

test "a larva's caption counts only its time in trays, and its drawing has its travels in both" {
  set_time_limit(120s)
  var tray = Setup.level.make(1)
  tray.add_larva(at(60, 64))
  for _ in 0..50 {
    larva = copy tray.larvae[0]
    if larva.is_hunting() and larva.meals < 2 { tray = with_ants(tray, [larva.position]) }
    pass(edit tray, 1)
  }

  jar_up(edit tray, 1)
  jarred = copy tray.jar[0]
  pass(edit tray, 300)
  tray = reloaded(Setup.level.replace(tray, 2), seed: 7)
  expect tray.jar == [jarred]
  tray.take_from_jar(jarred.id)
  tray.set_down(at(140, 64))

  // It's fed when it's ready, but its last meal is timed for it to fly after 100 seconds.
  var flown = List<Larva>()
  for tick in 1..=3000 {
    larva = copy tray.larvae[0]
    if larva.is_hunting() and (larva.meals < 5 or tick == 3000 - 22 * 30) {
      tray = with_ants(tray, [larva.position])
    }

    for report in tray.tick() {
      if report.news == :emerged { flown.push(report.larva) }
    }
  }

  [flier] = flown else panic("it flies once")
  keepsake = Keepsake.of_larva(flier, Clock.now())
  expect flier.identity() == jarred.identity() and keepsake.summary().ends_with("in 2 min 30 s")
  expect keepsake.stays.map(stay => stay.ending) == [:lifted, :cocoon]
  expect flier.travels.path[..jarred.travels.path.size] == jarred.travels.path
}

type Few = Int where 0 <= it <= 3

type Deed =
  | lift_larva(Few)
  | lift_ant(Few)
  | set_down(u8, u8)
  | put_back
  | put_in_jar
  | take_from_jar(Few)
  | add_larva
  | watch(Few)
  | reload
  | new_tray

type Deeds = List<Deed> where it.size <= 24

fn names_in(tray: Tray) -> List<Text> {
  var names = (tray.larvae + tray.jar).map(larva => larva.name)
  if tray.held_larva is some(held) { names.push(held.larva.name) }
  names.sorted()
}

test "whatever the keeper does, and whenever the page reloads, nobody is lost or doubled" (
  deeds: Deeds,
) {
  set_time_limit(120s)
  var tray = with_ants(Setup.crowd.make(1), [at(20, 20), at(30, 100), at(170, 20)])
  jar_up(edit tray, 2)
  for deed in deeds {
    before = copy tray
    match deed {
      :lift_larva(i) => if tray.larvae.get(i)?.position is some(place) { tray.lift(place) }
      :lift_ant(i) => if tray.colony.ants.get(i)?.position is some(place) { tray.lift(place) }
      :set_down(x, y) => tray.set_down(at(x, y))
      :put_back => tray.put_back()
      :put_in_jar => tray.put_in_jar()
      :take_from_jar(i) => if tray.jar.get(i)?.id is some(id) { tray.take_from_jar(id) }
      :add_larva => _ = tray.add_larva(at(96, 64))
      :watch(seconds) => pass(edit tray, seconds)
      :reload => tray = reloaded(tray, seed: 7)
      :new_tray => tray = Setup.crowd.replace(tray, 2)
    }

    names = names_in(tray)
    expect names.size == 12 and Set.of(names).size == 12
    if deed == :new_tray {
      expect names_in(before).count(name => names.has(name)) == 12 - before.larvae.size
    } else {
      expect names == names_in(before) and count_grains(tray.sand) == count_grains(before.sand)
    }

    if deed is not :new_tray | :watch(_) {
      expect tray.sand.bed.columns == before.sand.bed.columns
      expect ants_in(tray) == ants_in(before) and tray.colony.entered == before.colony.entered
    }
  }
}

fn ants_in(tray: Tray) -> Int {
  tray.colony.ants.size + if tray.colony.held is none { 0 } else { 1 }
}
