// One antlion, from the moment that it's set down until it flies.
import json { Json }
import math { pi, tau }
import random { Rng }
import ../sand/grid
import ../sand/sand { Sand }
import ../sand/vector { Vector }
import ./doodle { Doodle }
import ./memory { Grievance, Memory }
import ./pace { ticks_per_second }
import ./pit { Pit }
import ./site { Search, Surroundings, is_deep_enough }
import ./spiral { Spiral }
import ./travels { Travels }

pub const meals_per_instar = 2
pub const meals_to_pupate = 3 * meals_per_instar
pub const meal_ticks = 7 * ticks_per_second
pub const cocoon_ticks = 15 * ticks_per_second

pub const first_pit_radius = 9.5

const jaw_reach = 2.0
const ticks_per_repair = 9
const clods_per_repair = 4

// Saved trays have these cases' names, so they can't be changed.
pub type Stage =
  | roaming(Doodle)
  | digging(Spiral)
  | waiting(Pit)
  | repairing(Pit)
  | eating(pit: Pit, ticks: Int)
  | cocooned(ticks: Int)

pub Stage is Json

pub type News = settled | left(Grievance) | caught | molted | pupated | emerged

// `facing` is the way that its head points, and `age` is in ticks. An `id` can be used again after
// a crash, or in a fresh tray, but not in the same `brood`.
pub type Larva {
  pub readonly id: Int,
  brood: Int = 0,
  pub readonly name: Text,
  pub readonly stage: Stage,
  pub readonly position: Vector,
  pub readonly facing: F64,
  pub readonly travels: Travels,
  pub readonly memory: Memory = Memory(),
  pub readonly meals: Int = 0,
  pub readonly age: Int = 0,
}
  // Between ticks, nothing changes what a larva remembers but being lifted, or a meal, which is
  // added to it.
  claim every pub method except [tick, lift] {
    @memory.now == old @memory.now
      and @memory.repairs == old @memory.repairs
      and if @meals == old @meals {
        @memory.meals == old @memory.meals
      } else {
        @memory.meals == old @memory.meals + [@memory.now]
      }
  }
  claim every pub method {
    if old @travels.is_up_to_date() { @travels.is_up_to_date() }
  }

pub Larva is Json

pub fn Larva.new(id: Int, name: Str, position: Vector, heading: F64, brood: Int = 0) -> Larva {
  claim result.memory.is_blank() and result.meals == 0

  stage = Stage.roaming(Doodle(position, heading))
  Larva { id, brood, name, stage, position, facing: heading + pi, travels: Travels(position) }
}

// This is the same in every saved copy of a larva, and tells it from all others.
pub fn Larva.identity(self) -> Text { "{@brood}-{@id}" }

// Whether this is `saved`, with nothing changed but to drop some early pits from an old save.
pub spec fn Larva.is_restored_from(self, saved: Larva) -> Bool {
  identical(self, Larva { ..saved, travels: @travels })
    and identical(@travels.path, saved.travels.path)
    and identical(@travels.distance, saved.travels.distance)
    and @travels.pit_count() == saved.travels.pit_count()
    and if saved.travels.is_up_to_date() { identical(self, saved) }
}

pub fn Larva.up_to_date(self) -> Larva {
  claim result.travels.is_up_to_date() and result.is_restored_from(self)

  var travels = @travels
  travels.bring_up_to_date()
  Larva { ..self, travels }
}

// A larva grows through three sizes, which are numbered from 0 here.
pub fn Larva.instar(self) -> Int { min(@meals / meals_per_instar, 2) }

fn Larva.pit_radius(self) -> F64 { first_pit_radius + 2.0 * F64(@instar()) }

pub fn Larva.pit(self) -> Pit? {
  match @stage {
    :digging(spiral) => spiral.pit
    :waiting(pit) | :repairing(pit) | :eating(pit, _) => pit
    :roaming(_) | :cocooned(_) => none
  }
}

pub fn Larva.is_hunting(self) -> Bool { @stage is :waiting(_) | :repairing(_) }

pub fn Larva.is_on_deep_sand(self, sand: Sand) -> Bool {
  is_deep_enough(Pit { center: @position, radius: @pit_radius() }, sand)
}

pub fn Larva.has_emerged(self) -> Bool { @stage is :cocooned(ticks) and ticks >= cocoon_ticks }

// Seizes an ant at this point, if that's within its jaws and they're free.
pub fn Larva.try_catch(edit self, ant: Vector) -> Bool {
  claim result == match old @stage {
    :waiting(home) | :repairing(home) => not home.center.distance_to(ant) > jaw_reach
    else => false
  }

  claim if not result { identical(self, old self) }
  claim if result {
    old @is_hunting() and not @is_hunting() and @meals == old @meals + 1
  }

  claim if result { @memory.meals == old @memory.meals + [@memory.now] }

  pit = @pit() else return false
  if not @is_hunting() or pit.center.distance_to(ant) > jaw_reach { return false }
  @stage = :eating(pit, 0)
  @meals += 1
  @memory.note_meal()
  @travels.note_meal()
  true
}

pub fn Larva.can_be_lifted(self) -> Bool { @stage is not :eating(..) | :cocooned(_) }

// Whether this is `before` in all but its pit, which it has lost and forgotten.
pub spec fn Larva.is_lifted_from(self, before: Larva) -> Bool {
  identical(self, Larva { ..before, stage: @stage, memory: @memory, travels: @travels })
    and @pit() is none
    and @memory.is_blank()
    and identical(@travels.path, before.travels.path)
    and identical(@travels.distance, before.travels.distance)
    and @travels.pit_count() == before.travels.pit_count()
}

// It loses any pit at once, so it's ready to be put back just where it is.
pub fn Larva.lift(edit self) {
  claim @is_lifted_from(old self)

  if @pit() is not none { @travels.lift_out() }
  @memory = Memory()
  @stage = :roaming(Doodle.from_landing(@position, @facing + pi))
}

pub fn Larva.carry_to(edit self, position: Vector) {
  claim identical(self, Larva { ..old self, position, stage: @stage, travels: @travels })
  claim identical(@travels.distance, old @travels.distance)

  @travels.note_carry(@position, position)
  @position = position
  @stage = :roaming(Doodle.from_landing(position, @facing + pi))
}

pub fn Larva.tick(edit self, around: Surroundings, edit sand: Sand, edit rng: Rng) -> News? {
  claim sand.stock == old sand.stock

  // It gives up a pit exactly when its own memory says to, whatever is going on around it.
  spec wants_to_move =
    old @stage is :waiting(_) | :repairing(_) and old @memory.grievance() is not none
  claim if old @stage is not :roaming(_) { (@stage is :roaming(_)) == wants_to_move }
  claim (result is some(:left(_))) == wants_to_move
  claim if result is some(:left(given)) { old @memory.grievance() == given }

  // One that stays starts repairs when its pit needs them, and stops when they're done.
  claim wants_to_move or match old @stage {
    :waiting(home) => (@stage is :repairing(_)) == home.needs_repair(old sand)
    :repairing(home) => (@stage is :waiting(_)) == home.is_finished(old sand)
    else => true
  }

  // It can't put off the choice to move by digging again, eating on and on, or pupating early.
  claim match @stage {
    :digging(_) => match old @stage {
      :eating(home, _) => @pit_radius() > home.radius
      else => old @stage is :roaming(_) | :digging(_)
    }
    :eating(_, ticks) =>
      old @stage is :eating(_, fewer) and ticks == fewer + 1 and ticks < meal_ticks
    :cocooned(_) => old @stage is :cocooned(_) or @meals >= 6
    else => true
  }

  // A dig ends when the pit is finished, or else turns into repairs after five seconds in the
  // middle.
  claim if old @stage is :digging(spiral) {
    counted = spiral.ticks_in_middle + (if spiral.is_in_middle() { 1 } else { 0 })
    match @stage {
      :digging(later) => later.ticks_in_middle == counted and counted < 5 * ticks_per_second
      :repairing(home) => identical(home, spiral.pit) and counted >= 5 * ticks_per_second
      :waiting(home) => identical(home, spiral.pit) and home.is_finished(sand)
      else => false
    }
  }

  claim if old @stage is not :digging(_) and @stage is :digging(spiral) {
    spiral.ticks_in_middle == 0
  }

  // No pit is begun with its middle nearer than 15 cells to a wall.
  claim if old @stage is :roaming(_) and @stage is :digging(spiral) {
    grid.distance_to_wall(spiral.pit.center) >= 15.0
  }

  // Each pit that it begins is counted once, for good.
  claim @travels.pit_count()
    == old @travels.pit_count()
      + (if old @stage is :roaming(_) and @stage is :digging(_) { 1 } else { 0 })

  // Only repair work counts as effort, and time alone never adds a meal.
  claim old @stage is :repairing(_) or @memory.repairs.size <= old @memory.repairs.size
  claim @meals == old @meals and @memory.meals.size <= old @memory.meals.size

  // It forgets a pit when it's done with it, and at no other time. Until then, every tick counts
  // unless it's spent digging, and so does every flick of repair work.
  claim match old @stage {
    :roaming(_) | :digging(_) | :cocooned(_) => identical(@memory, old @memory)
    :waiting(_) | :repairing(_) | :eating(..) => if @stage is :roaming(_) | :cocooned(_) {
      @memory.is_blank()
    } else {
      @memory.follows(old @memory, Pit.deepen called)
    }
  }

  claim if old @stage is not :digging(_) { Pit.deepen.calls.size <= 1 }

  // It's the same larva a tick older, and if it has emerged, it says so.
  claim @id == old @id and @age == old @age + 1
  claim (result == some(:emerged)) == @has_emerged()

  // It emerges only from its cocoon, and after fifteen seconds there.
  claim (result == some(:emerged))
    == (old @stage is :cocooned(ticks) and ticks + 1 >= 15 * ticks_per_second)
  claim if @stage is :cocooned(ticks) {
    ticks == if old @stage is :cocooned(fewer) { fewer + 1 } else { 0 }
  }

  @age += 1
  if @is_hunting() and @memory.grievance() is some(reason) { return @leave(reason) }
  match copy @stage {
    :roaming(doodle) => @roam(doodle, around, edit sand, edit rng)
    :digging(spiral) => @dig(spiral, edit sand, edit rng)
    :waiting(pit) => @wait(pit, sand)
    :repairing(pit) => @repair(pit, edit sand, edit rng)
    :eating(pit, ticks) => @eat(pit, ticks + 1, sand)
    :cocooned(ticks) => {
      @stage = :cocooned(ticks + 1)
      if @has_emerged() { :emerged } else { none }
    }
  }
}

fn Larva.move_to(edit self, position: Vector, facing: F64) {
  @travels.note_step(@position, position)
  (@position, @facing) = (position, facing)
}

fn Larva.leave(edit self, reason: Grievance) -> News {
  @travels.move_out(reason)
  @memory = Memory()
  @stage = :roaming(Doodle(@position, @facing + pi))
  :left(reason)
}

fn Larva.roam(
  edit self,
  take doodle: Doodle,
  around: Surroundings,
  edit sand: Sand,
  edit rng: Rng,
) -> News? {
  // The search counts this tick, which the doodle doesn't until it has advanced.
  search = Search(doodle.ticks + 1, @landing(doodle), @pit_radius(), around, sand)
  doodle.advance(around.pits, search.lure(@position, around), edit rng)
  doodle.plow(edit sand, edit rng)
  @move_to(doodle.position, doodle.heading + pi)
  @stage = :roaming(doodle)

  // The spiral carries on from the doodle, so the pit is off to one side.
  turn = if rng.chance(0.5) { 1.0 } else { -1.0 }
  inward = doodle.heading + turn * tau / 4.0
  pit = Pit { center: @position + Vector.polar(inward, @pit_radius()), radius: @pit_radius() }
  if not search.accepts(pit, around, sand) { return none }
  @stage = :digging(Spiral(pit, inward + pi, turn, sand))
  @travels.move_in(pit)
  :settled
}

// Where it was set down, if that's how this doodle began. A new larva's doodle is saved with no
// landing, and saves keep their form, so its trail's start stands in for one.
fn Larva.landing(self, doodle: Doodle) -> Vector? {
  is_new = doodle.landing is none and @travels.pit_count() == 0
  if is_new { @travels.start() } else { doodle.landing }
}

// Its memory stands still while it digs, since it can't catch anything then. Work that's left when
// its time is up counts as repairs, or falling sand could keep it digging for ever.
fn Larva.dig(edit self, take spiral: Spiral, edit sand: Sand, edit rng: Rng) -> News? {
  spiral.dig(edit sand, edit rng)
  @move_to(spiral.position(), spiral.facing())
  @stage = if spiral.is_finished(sand) {
    :waiting(spiral.pit)
  } else if spiral.is_out_of_time() {
    :repairing(spiral.pit)
  } else {
    :digging(spiral)
  }

  none
}

fn Larva.wait(edit self, pit: Pit, sand: Sand) -> News? {
  @memory.tick()
  if pit.needs_repair(sand) { @stage = :repairing(pit) }
  none
}

fn Larva.repair(edit self, pit: Pit, edit sand: Sand, edit rng: Rng) -> News? {
  @memory.tick()
  @facing += 0.09
  if pit.is_finished(sand) {
    @stage = :waiting(pit)
  } else if @age % ticks_per_repair == 0 {
    pit.deepen(clods_per_repair, @facing, edit sand, edit rng)
    @memory.note_repair()
  }

  none
}

fn Larva.eat(edit self, pit: Pit, ticks: Int, sand: Sand) -> News? {
  @memory.tick()
  if ticks < meal_ticks {
    @stage = :eating(pit, ticks)
  } else if @meals >= meals_to_pupate {
    @stage = :cocooned(0)
    @memory = Memory()
    return :pupated
  } else if @pit_radius() > pit.radius {
    wider = Pit { ..pit, radius: @pit_radius() }
    @stage = :digging(Spiral.from_within(wider, @facing + pi, sand))
    @travels.widen(wider)
    return :molted
  } else {
    @stage = :waiting(pit)
  }

  none
}
