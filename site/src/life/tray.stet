// The whole tray: its sand, its larvae and its ants.
import math { tau }
import random { Rng }
import ../sand/bed { is_fair_share }
import ../sand/grid
import ../sand/sand { Sand }
import ../sand/spout { Flow, Spout }
import ../sand/vector { Vector }
import ./ant { Ant }
import ./colony { Colony, Traffic }
import ./doodle { wall_margin }
import ./flier { Flier }
import ./journal { Event, Journal }
import ./larva { Larva, News }
import ./names { name_for }
import ./pace { ticks_per_second }
import ./plan { Arrival, Plan }
import ./progress { Progress }
import ./site { Surroundings }
import ./tweezers { Target, nearest_target }

pub const most_larvae = 12

// Something that has happened to a larva, with the larva as it was just afterward.
pub data Report { larva: Larva, news: News }

// What the tweezers hold.
pub type Held = larva(read Larva) | ant(read Ant)

// A larva that's in the tweezers, and where it goes if it's put back.
pub data HeldLarva { larva: Larva, is_from_jar: Bool = false }

// `edits` counts the keeper's changes, to this tray and to those that it replaced. `brood` is the
// seed that it was laid or restored with, and is given to the larvae that are set down. `larvae`
// are those on the sand. Only they get ticks, or are noticed by the others.
pub type Tray {
  pub readonly sand: Sand,
  pub readonly colony: Colony = Colony(),
  pub readonly larvae: List<Larva> = [],
  pub readonly jar: List<Larva> = [],
  pub readonly held_larva: HeldLarva? = none,
  pub readonly fliers: List<Flier> = [],
  pub readonly ticks: Size = 0,
  pub readonly edits: Int = 0,
  pub readonly journal: Journal = Journal(),
  rng: Rng,
  brood: Int,
  pub readonly next_id: Size,
}
  claim @larvae.size + @jar.size + (if @held_larva is none { 0 } else { 1 }) <= most_larvae
  // However long it runs, no larva's travels outgrow their limits.
  claim every larva in @larvae { larva.travels.is_up_to_date() }
  claim every larva in @jar { larva.travels.is_up_to_date() }
  claim if @held_larva is some(held) { held.larva.travels.is_up_to_date() }
  // The keeper's acts count as a change exactly when they make one. The methods that are left
  // out each have a claim of their own about that.
  claim every pub method except [sweep, note, tick, let_sand_fall] { @is_counted_from(old self) }
  // Only the keeper's tools add sand or take it away.
  claim every pub method except [sweep] { @sand.stock == old @sand.stock }
  // Lifting, carrying and setting down move no grain.
  claim every pub method except [sweep, shake, tick, let_sand_fall] { identical(@sand, old @sand) }
  // The tweezers and the jar never lose a larva, or double one.
  claim every pub method except [add_larva, tick] {
    every id: Int {
      copies_of(id, @larvae, @jar, @held_larva)
        == copies_of(id, old @larvae, old @jar, old @held_larva)
    }
  }
  // Between ticks, nothing happens to a larva that's on the sand unless it's lifted.
  claim every pub method except [tick, lift] {
    @larvae.size >= old @larvae.size and identical(@larvae[..old @larvae.size], old @larvae)
  }
  // Time stands still in the jar and in the tweezers.
  claim every pub method except [lift, set_down, put_back, put_in_jar, take_from_jar] {
    identical(@jar, old @jar) and identical(@held_larva, old @held_larva)
  }

spec fn copies_of(id: Int, larvae: [Larva], jar: [Larva], held: HeldLarva?) -> Int {
  in_tweezers = if held is some(it) and it.larva.id == id { 1 } else { 0 }
  larvae.count(larva => larva.id == id) + jar.count(larva => larva.id == id) + in_tweezers
}

// A first tray. Laying it is none of the keeper's doing, so it has had no changes.
pub fn Tray.new(take plan: Plan, seed: Int) -> Tray {
  var tray = Tray { sand: take plan.sand, rng: random.new(seed), brood: seed, next_id: 0 }
  tray.populate(plan.doors, plan.arrivals)
  tray
}

// The tray that takes the place of this one, which counts as one change. Its larvae get new names,
// and there are only as many as the jar leaves room for.
pub fn Tray.successor(self, take plan: Plan, seed: Int) -> Tray {
  claim result.edits == @edits + 1

  var tray = Tray {
    sand: take plan.sand,
    jar: @jar_with_held_larva(),
    edits: @edits + 1,
    rng: random.new(seed),
    brood: seed,
    next_id: @next_id,
  }

  tray.populate(plan.doors, plan.arrivals)
  tray
}

fn Tray.populate(edit self, doors: [Vector], arrivals: [Arrival]) {
  claim @edits == old @edits
    and identical(@jar, old @jar)
    and identical(@held_larva, old @held_larva)

  for door in doors { @colony.toggle_door(door) }
  for arrival in arrivals {
    _ = @admit_larva(arrival.place)
    for _ in 0..arrival.seconds * ticks_per_second { @tick() }
  }
}

// All of a tray that outlasts a visit.
pub data Contents {
  sand: Sand,
  colony: Colony = Colony(),
  larvae: List<Larva> = [],
  jar: List<Larva> = [],
  journal: Journal = Journal(),
  progress: Progress = Progress {},
  next_id: Size,
}

pub fn Tray.resume(take contents: Contents, seed: Int) -> Tray {
  require contents.larvae.size + contents.jar.size <= most_larvae
  proved require every larva in contents.larvae { larva.travels.is_up_to_date() }
  proved require every larva in contents.jar { larva.travels.is_up_to_date() }

  Contents { sand, colony, larvae, jar, journal, progress, next_id } = take contents
  Progress { edits, ticks } = progress
  rng = random.new(seed)
  Tray { sand, colony, larvae, jar, journal, edits, ticks, next_id, rng, brood: seed }
}

pub fn Tray.progress(self) -> Progress { Progress { edits: @edits, ticks: @ticks } }

// Whether this is `before` with one change that's been counted, or else is just as it was. A change
// outweighs any time that another window has run, so nothing else may count as one.
spec fn Tray.is_counted_from(self, before: Tray) -> Bool {
  is_same = identical(Tray { ..self, edits: before.edits }, before)
  @edits == before.edits + (if is_same { 0 } else { 1 })
}

pub fn Tray.population(self) -> Int {
  @larvae.size + @jar.size + (if @held_larva is none { 0 } else { 1 })
}

// Who would be on the sand, and who in the jar, if what's held were put back.
pub fn Tray.larvae_once_put_back(self) -> List<Larva> {
  if @held_larva is some(held) and not held.is_from_jar { @larvae + [held.larva] } else { @larvae }
}

pub fn Tray.jar_once_put_back(self) -> List<Larva> {
  if @held_larva is some(held) and held.is_from_jar { @jar + [held.larva] } else { @jar }
}

// Those two lists are what's saved, so a reload loses nobody, and doubles nobody.
pub proof fn nobody_is_left_out(tray: Tray, id: Int) {
  claim copies_of(id, tray.larvae_once_put_back(), tray.jar_once_put_back(), none)
    == copies_of(id, tray.larvae, tray.jar, tray.held_larva)
}

// The jar with any held larva put in it, wherever that came from. A new tray gets this jar.
pub fn Tray.jar_with_held_larva(self) -> List<Larva> {
  claim identical(result, if @held_larva is some(held) { @jar + [held.larva] } else { @jar })
  claim every id: Int {
    copies_of(id, [], result, none) == copies_of(id, [], @jar, @held_larva)
  }

  if @held_larva is some(held) { @jar + [held.larva] } else { @jar }
}

// The ids of the larvae that are on the sand or in the tweezers, with the oldest first.
pub fn Tray.ids_outside_jar(self) -> List<Int> {
  var ids = @larvae.map(larva => larva.id)
  if @held_larva is some(held) { ids.push(held.larva.id) }
  ids.sorted()
}

// The larva with this id, if it's on the sand or in the tweezers.
pub fn Tray.larva(self, id: Int) -> read Larva? {
  if @held_larva is some(held) and held.larva.id == id { return held.larva }
  @larvae.first_where(larva => larva.id == id)
}

// Returns the new larva's id, or none if the tray is full.
pub fn Tray.add_larva(edit self, at: Vector) -> ignorable Int? {
  id = try @admit_larva(at)
  @edits += 1
  id
}

fn Tray.admit_larva(edit self, at: Vector) -> Int? {
  if @population() >= most_larvae { return none }
  id = @next_id
  position = grid.inside(at, wall_margin)
  @larvae.push(Larva(id, name_for(id), position, tau * @rng.float(), brood: @brood))
  @next_id += 1
  id
}

pub fn Tray.sweep(edit self, spout: Spout, flow: Flow, from: Vector, to: Vector) {
  claim flow.allows(old @sand.stock, @sand.stock)
  claim if flow != :level { (@edits == old @edits) == (@sand.stock == old @sand.stock) }

  if spout.sweep(flow, from, to, edit @sand) { @edits += 1 }
}

// Returns false if there are too many doors to open another.
pub fn Tray.toggle_door(edit self, near: Vector) -> ignorable Bool {
  if not @colony.toggle_door(near) { return false }
  @edits += 1
  true
}

pub fn Tray.set_traffic(edit self, traffic: Traffic) {
  if traffic == @colony.traffic { return }
  @edits += 1
  @colony.traffic = traffic
}

// The larvae aren't told. Each finds its pit filled in when it next measures it.
pub fn Tray.shake(edit self) {
  claim identical(self, Tray { ..old self, sand: @sand, journal: @journal, edits: @edits })
  claim @sand.is_level()
    and every column in @sand.bed.columns { is_fair_share(column, @sand.stock) }

  @edits += 1
  @sand.shake()
  @journal.note_shake(@ticks)
}

// Writes a field note about the larva of this name.
pub fn Tray.note(edit self, name: Str, event: Event) {
  claim identical(self, Tray { ..old self, journal: @journal })

  @journal.note(@ticks, name, event)
}

pub fn Tray.ticks_since_shake(self) -> Int? { @ticks - try @journal.shaken_at }

pub fn Tray.held(self) -> Held? {
  if @held_larva is some(held) { return :larva(held.larva) }
  if @colony.held is some(ant) { :ant(ant) } else { none }
}

pub fn Tray.is_holding(self) -> Bool { @held() is not none }

pub fn Tray.target(self, aim: Vector) -> Target? { nearest_target(@larvae, @colony.ants, aim) }

// Lifts the nearest animal, unless that can't be lifted or the tweezers are full.
pub fn Tray.lift(edit self, aim: Vector) {
  claim @colony.has_same_tally(old @colony)
  claim match if old @is_holding() { none } else { old @target(aim) } {
    some(:larva(index)) if old @larvae[index].stage is not :eating(..) | :cocooned(_) => identical(
      @larvae,
      old @larvae[..index] + old @larvae[index + 1..],
    )
      and @held_larva is some(held)
      and not held.is_from_jar
      and held.larva.is_lifted_from(old @larvae[index])
    some(:ant(index)) =>
      identical(@larvae, old @larvae) and identical(@colony.held, some(old @colony.ants[index]))
    else => identical(self, old self)
  }

  if @is_holding() { return }
  match @target(aim) {
    some(:larva(index)) => if @larvae[index].can_be_lifted() {
      var larva = @larvae.remove(index)
      larva.lift()
      @held_larva = HeldLarva { larva }
    }
    some(:ant(index)) => @colony.lift(index)
    none => {}
  }

  if @is_holding() { @edits += 1 }
}

pub fn Tray.set_down(edit self, at: Vector) {
  claim @colony.has_same_tally(old @colony) and not @is_holding() and identical(@jar, old @jar)

  if not @is_holding() { return }
  @edits += 1
  @colony.set_down(at)
  var held = @held_larva.take() else return
  held.larva.carry_to(grid.inside(at, wall_margin))
  @larvae.push(held.larva)
}

pub fn Tray.put_back(edit self) {
  claim @colony.has_same_tally(old @colony) and not @is_holding()
  claim identical(@larvae, old @larvae_once_put_back())
    and identical(@jar, old @jar_once_put_back())

  if not @is_holding() { return }
  @edits += 1
  @colony.put_back()
  held = @held_larva.take() else return
  if held.is_from_jar { @jar.push(held.larva) } else { @larvae.push(held.larva) }
}

// An ant stays held.
pub fn Tray.put_in_jar(edit self) {
  claim identical(self, Tray {
    ..old self,
    jar: old @jar_with_held_larva(),
    held_larva: none,
    edits: @edits,
  })

  held = @held_larva.take() else return
  @edits += 1
  @jar.push(held.larva)
}

pub fn Tray.take_from_jar(edit self, id: Int) {
  claim identical(self, Tray { ..old self, jar: @jar, held_larva: @held_larva, edits: @edits })

  if @is_holding() { return }
  index = @jar.find_where(larva => larva.id == id) else return
  @edits += 1
  @held_larva = HeldLarva { larva: @jar.remove(index), is_from_jar: true }
}

// A tick for the sand alone, while the animals are paused.
pub fn Tray.let_sand_fall(edit self) {
  claim identical(self, Tray { ..old self, sand: @sand })
  claim any Sand.advance(advanced) returned _ { identical(advanced, @sand) }

  @sand.advance()
}

pub fn Tray.tick(edit self) -> ignorable List<Report> {
  // The slopes get their turn to fall.
  claim any Sand.advance(advanced) returned _ { identical(advanced, @sand) }

  // Each larva lives through just one tick. None dies: it leaves the tray only by emerging, and
  // that's reported, so that it gets its drawing.
  claim every larva in old @larvae {
    (any later in @larvae { is_a_tick_older(later, larva) }) or tells_of_flight(result, larva.id)
  }

  claim every larva in @larvae { not larva.has_emerged() }

  // Time passing isn't a change.
  claim @edits == old @edits

  // An ant that's held stands still too, and can't be caught.
  claim identical(@colony.held, old @colony.held)

  // A larva is only ever fed by hunting, which takes the ant out of the tray.
  claim never uses Larva.try_catch except [hunt]

  @ticks += 1
  @colony.tick(edit @sand, edit @rng)
  reports = @tick_larvae()
  @release_adults()
  @sand.advance()
  reports
}

spec fn is_a_tick_older(later: Larva, larva: Larva) -> Bool {
  later.id == larva.id and later.age == larva.age + 1
}

spec fn tells_of_flight(reports: [Report], id: Int) -> Bool {
  any report in reports { report.news == :emerged and report.larva.id == id }
}

fn Tray.tick_larvae(edit self) -> List<Report> {
  claim @sand.stock == old @sand.stock and @larvae.size == old @larvae.size
  claim every i, larva in @larvae { is_a_tick_older(larva, old @larvae[i]) }
  claim every larva in @larvae {
    if larva.has_emerged() { tells_of_flight(result, larva.id) }
  }

  var reports = List<Report>()
  for i in 0..@larvae.size {
    around = @surroundings_of(i)
    if @larvae[i].tick(around, edit @sand, edit @rng) is some(news) {
      reports.push(Report { larva: @larvae[i], news })
    }

    if hunt(edit @larvae[i], edit @colony) {
      reports.push(Report { larva: @larvae[i], news: :caught })
    }
  }

  reports
}

fn Tray.release_adults(edit self) {
  claim identical(@larvae, (old @larvae).filter(larva => not larva.has_emerged()))

  for edit flier in @fliers { flier.ticks += 1 }
  @fliers.retain(flier => not flier.is_gone())
  for larva in @larvae {
    if larva.has_emerged() { @fliers.push(Flier { cocoon: larva.position }) }
  }

  @larvae.retain(larva => not larva.has_emerged())
}

fn Tray.surroundings_of(self, index: Size) -> Surroundings {
  var around = Surroundings { ants: @colony.ants.map(ant => ant.position) }
  for i, other in @larvae {
    if i != index and other.pit() is some(pit) { around.pits.push(pit) }
  }

  around
}

// Returns whether the larva has caught an ant.
fn hunt(edit larva: Larva, edit colony: Colony) -> Bool {
  // Each meal is one ant, which nobody else gets.
  claim larva.meals - old larva.meals == colony.caught - old colony.caught
  claim larva.meals - old larva.meals == if result { 1 } else { 0 }
  claim larva.id == old larva.id and larva.age == old larva.age
  claim larva.has_emerged() == old larva.has_emerged()

  for i in 0..colony.ants.size {
    if larva.try_catch(colony.ants[i].position) {
      colony.lose(i)
      return true
    }
  }

  false
}
