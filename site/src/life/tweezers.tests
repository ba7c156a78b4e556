import json
import ../samples { about_to_emerge, at, in_wait, pass, with_ants }
import ../sand/landscape
import ./colony { Colony }
import ./setup { Setup }
import ./snapshot { Snapshot }
import ./tray { Tray }

fn reloaded(tray: Tray) -> Tray {
  json.decode<Snapshot>(json.encode(Snapshot.of_tray(tray))).restore(7)
}

type Lifted = nothing | larva | ant

fn lifted(take tray: Tray, aim: Vector) -> Lifted {
  tray.lift(aim)
  if tray.held is not none {
    :larva
  } else if tray.colony.held is not none {
    :ant
  } else {
    :nothing
  }
}

test "the nearest animal within six cells is lifted, and a larva wins a tie" {
  (to_ant, to_larva, expected) = each(
    (3.0, 5.0, Lifted.ant),
    (4.0, 4.0, :larva),
    (5.0, 3.0, :larva),
    (7.0, 7.0, :nothing),
    (6.0, 7.0, :ant),
    (7.0, 6.0, :larva),
    (6.02, 6.02, :nothing),
  )
  tray = in_wait(at(60, 64))
  aim = tray.larvae[0].position + Vector { x: to_larva }
  expect lifted(with_ants(tray, [aim + Vector { y: to_ant }]), aim) == expected
}

test "nothing is lifted if the nearest is eating or in its cocoon" {
  var larva = in_wait(at(60, 64)).larvae[0]
  expect larva.try_catch(larva.position)
  busy = each(larva, about_to_emerge(0, "Moss"))
  aim = busy.position + Vector { x: 2.0 }
  tray = Tray.resume(landscape.level(1100), Colony(), [busy], 0, 0, 1, 1)
  expect lifted(with_ants(tray, [aim + Vector { x: 5.0 }]), aim) == :nothing
  expect lifted(with_ants(tray, [aim + Vector { x: 1.0 }]), aim) == :ant
}

test "a larva is carried without moving a grain, and its time stands still meanwhile" {
  var tray = in_wait(at(60, 64))
  before = copy tray
  tray.lift(tray.larvae[0].position)
  held = copy tray.held
  expect tray.larvae.is_empty() and tray.population() == 1

  var paused = copy tray
  paused.set_down(at(140, 64))
  expect paused.sand == before.sand and paused.larvae.map(it => it.position) == [at(140, 64)]

  pass(edit tray, 60)
  expect tray.held == held and held?.age == before.larvae[0].age
}

test "a held ant isn't caught, and is counted once when it is" {
  var tray = with_ants(in_wait(at(60, 64)), [at(120, 30)])
  tray.lift(at(120, 30))
  pass(edit tray, 10)
  expect (tray.colony.caught, tray.colony.entered) == (0, 1)
  tray.set_down(tray.larvae[0].position)
  tray.tick()
  expect (tray.colony.caught, tray.colony.entered) == (1, 1)
}

test "an ant that's set down walks on the way that it was heading" {
  var tray = with_ants(Setup.level.make(1), [at(20, 30)])
  tray.lift(at(20, 30))
  tray.set_down(at(150, 100))
  pass(edit tray, 1)
  expect tray.colony.ants[0].position.distance_to(at(161, 100)) < 2.0
}

test "an animal that's set down on a wall is still in the tray" {
  var tray = with_ants(in_wait(at(60, 64)), [at(120, 30)])
  for from in [at(120, 30), tray.larvae[0].position] {
    tray.lift(from)
    tray.set_down(at(0, 0))
  }

  expect tray.larvae[0].position == at(3, 3) and not tray.colony.ants[0].has_left()
}

test "what's put back, or saved while it's held, is where it was, and a larva has lost its pit" {
  before = with_ants(in_wait(at(60, 64)), [at(120, 30)])
  is_larva = each(true, false)
  var tray = copy before
  tray.lift(if is_larva { before.larvae[0].position } else { at(120, 30) })
  expect tray.is_holding()
  if each(true, false) { tray.put_back() } else { tray = reloaded(tray) }
  [larva] = tray.larvae else panic("it's there once")
  expect not tray.is_holding() and tray.colony == before.colony
  expect larva.position == before.larvae[0].position and larva.travels.carries.is_empty()
  expect (larva.pit() is none) == is_larva
}

test "a held larva counts toward the twelve, and full tweezers lift nothing more" {
  var tray = Setup.crowd.make(1)
  for _ in 0..2 { tray.lift(tray.larvae[0].position) }
  expect tray.held?.id == 0 and tray.larvae.size == 11 and tray.add_larva(at(20, 20)) is none
}
