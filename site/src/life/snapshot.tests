import ../samples { jar_up, reloaded, tray_of, with_travels }
import ../sand/grid
import ../sand/landscape
import ../sand/spout { Flow, Spout }
import ../sand/vector { Vector }
import ./pit { Pit }
import ./setup { Setup }
import ./travels { Travels }

test "a tray comes back with every grain and animal as it was" {
  var tray = Setup.riverbank.make(each(1, 2))
  for _ in 0..each(0, 1500) { tray.tick() }
  snapshot = json.try_decode<Snapshot>(json.encode(Snapshot.of_tray(tray))) else panic("it reads")
  restored = snapshot.restore(0)
  expect restored.sand.bed.columns == tray.sand.bed.columns and restored.sand.air == tray.sand.air
  expect restored.sand.stock == tray.sand.stock
  expect restored.larvae == tray.larvae and restored.colony == tray.colony
  expect (restored.ticks, restored.next_id) == (tray.ticks, tray.next_id)
}

test "sand that has been poured to the brim, scooped and brushed comes back in the same layers" {
  var tray = Setup.bare.make(1)
  for flow in [Flow.fine, :out, :coarse, :level, :fine] {
    for _ in 0..90 {
      tray.sweep(if flow == :fine { :bucket } else { :cup }, flow, grid.middle, grid.middle)
      tray.tick()
    }

    expect Snapshot.of_tray(tray).restore(0).sand.bed.columns == tray.sand.bed.columns
  }
}

// These are the walls, the corners, the middle and the places halfway between.
data Place { across: Quarters, down: Quarters }
type Quarters = Int where 0 <= it <= 4

fn Place.point(self) -> Vector { Vector { x: F64(48 * @across), y: F64(32 * @down) } }

type Deed = sweep(Spout, Flow, Place, Place) | larva(Place) | door(Place) | watch(u8)
type Deeds = List<Deed> where it.size <= 12

test "whatever the keeper does, the save can be read, and has every grain where it lay" (
  deeds: Deeds,
) {
  set_time_limit(120s)
  var tray = Setup.level.make(1)
  for deed in deeds {
    match deed {
      :sweep(spout, flow, from, to) => tray.sweep(spout, flow, from.point(), to.point())
      :larva(place) => _ = tray.add_larva(place.point())
      :door(place) => _ = tray.toggle_door(place.point())
      :watch(ticks) => for _ in 0..Int(ticks) { tray.tick() }
    }
  }

  restored = reloaded(tray)
  expect restored.sand.bed.columns == tray.sand.bed.columns and restored.sand.air == tray.sand.air
  expect restored.larvae == tray.larvae and restored.colony == tray.colony
}

test "a larva reads back after each event of its life, from its first pit to its cocoon" {
  var tray = Setup.riverbank.make(4)
  while tray.fliers.is_empty() {
    for report in tray.tick() {
      expect json.try_decode<Larva>(json.encode(report.larva)) == report.larva
    }
  }
}

test "copies of a larva share its identity, and other larvae with its name don't" {
  var original = Setup.level.make(1)
  original.add_larva(grid.middle)
  saved = json.decode<Snapshot>(json.encode(Snapshot.of_tray(original)))
  var trays = [original, saved.restore(2), saved.restore(3), Setup.level.make(4)]
  for edit tray in trays {
    while tray.larvae.size < 2 { tray.add_larva(grid.middle) }
    for _ in 0..150 { tray.tick() }
    expect tray.larvae.map(larva => larva.name) == ["Doodle", "Pumice"]
  }

  // Three of the Doodles are one larva.
  expect Set.of(trays.map(tray => tray.larvae[0].identity())).size == 2
  expect Set.of(trays.map(tray => tray.larvae[1].identity())).size == 4
}

test "a saved tray that breaks one of the rules isn't read" {
  (sound, damaged) = each(
    (`"repairs":[]`, `"repairs":[-1200]`),
    (`"meals":[]`, `"meals":[1]`),
    (`"caught":0`, `"caught":1`),
    (`"in_jar":0`, `"in_jar":13`),
    (`"carries":[]`, `"carries":[9]`),
    (`"columns":[[1040,`, `"columns":[[-1,`),
  )
  saved = json.encode(Snapshot.of_tray(Setup.crowd.make(1)))
  expect json.try_decode<Snapshot>(saved) is not none
  expect json.try_decode<Snapshot>(saved.replace(sound, damaged)) is none
}

// Chromium's local storage holds about five million characters.
test "a full tray of the longest lives, on the deepest sand, saves in under 3.5 million" {
  set_time_limit(120s)
  long = Vector { x: 100.000_000_000_000_01, y: 100.000_000_000_000_01 }
  var travels = Travels(long)
  is_carried = each(false, true)
  for step in 1..20_000 {
    (from, to) = if step % 2 == 1 { (long, long * 1.2) } else { (long * 1.2, long) }
    if is_carried { travels.note_carry(from, to) } else { travels.note_step(from, to) }
    travels.move_in(Pit { center: long, radius: 13.5 })
    travels.move_out(:repairs)
  }

  expect travels.path.size == 4000 and travels.homes.size == 100
  expect travels.carries.size == if is_carried { 3999 } else { 0 }
  larva = with_travels(Larva(0, "Sirocco 1000", long, 0.0), travels)
  sand = landscape.lay(_ => Grains { fine: 1200, coarse: 1200 })
  var tray = tray_of(sand, List.filled(most_larvae, larva))
  expect 2_500_000 < json.encode(Snapshot.of_tray(tray)).size < 3_500_000

  // Mixed sand takes more digits.
  tray.shake()
  expect 2_500_000 < json.encode(Snapshot.of_tray(tray)).size < 3_500_000
  expect Snapshot.of_tray(tray).restore(1).sand == tray.sand
}

test "a save from before there was a jar opens, and one with a jar has every larva in one list" {
  var tray = Setup.crowd.make(1)
  jar_up(edit tray, 3)
  saved = json.encode(Snapshot.of_tray(tray))
  added = `,"journal":{"notes":[]},"in_jar":3`
  expect saved.contains(added)
  opened = json.decode<Snapshot>(saved.replace(added, "")).restore(0)
  expect opened.larvae == tray.larvae + tray.jar and opened.jar.is_empty()
}
