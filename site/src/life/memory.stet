// What a larva remembers of life in its pit, and whether that's enough to make it move.
import json { Json }
import ./pace { ticks_per_second }

// A larva remembers this many ticks.
pub const span = 40 * ticks_per_second

// It puts up with this many flicks of repair work, and with more for each meal that it remembers.
const tolerated_repairs = 18
const repairs_worth_a_meal = 9

pub type Grievance = hunger | repairs
pub Grievance is Json

// `meals` and `repairs` hold the time of each, by the clock `now`, which starts with the pit.
pub type Memory {
  pub readonly now: Int = 0,
  pub readonly meals: List<Int> = [],
  pub readonly repairs: List<Int> = [],
}
  // Only what's recent is remembered.
  claim every time in @meals { @now - span < time <= @now }
  claim every time in @repairs { @now - span < time <= @now }

pub Memory is Json

pub fn Memory.new() -> Memory { Memory {} }

pub spec fn Memory.is_blank(self) -> Bool {
  @now == 0 and @meals.is_empty() and @repairs.is_empty()
}

// Whether this is `earlier` one tick on, when that tick held no meal, and perhaps a flick of repair
// work. Just what has turned forty seconds old is gone.
pub spec fn Memory.follows(self, earlier: Memory, has_flicked: Bool) -> Bool {
  too_old = @now - 40 * ticks_per_second
  recent_repairs = earlier.repairs.filter(time => time > too_old)
  @now == earlier.now + 1
    and @meals == earlier.meals.filter(time => time > too_old)
    and @repairs == if has_flicked { recent_repairs + [@now] } else { recent_repairs }
}

pub fn Memory.note_meal(edit self) {
  claim identical(self, Memory { ..old self, meals: @meals }) and @meals == old @meals + [@now]

  @meals.push(@now)
}

pub fn Memory.note_repair(edit self) {
  claim identical(self, Memory { ..old self, repairs: @repairs })
  claim @repairs == old @repairs + [@now]

  @repairs.push(@now)
}

pub fn Memory.tick(edit self) {
  // Nothing is forgotten early.
  claim @now == old @now + 1
  claim @meals == (old @meals).filter(time => time > @now - span)
  claim @repairs == (old @repairs).filter(time => time > @now - span)

  @now += 1
  forgotten = @now - span
  @meals.retain(time => time > forgotten)
  @repairs.retain(time => time > forgotten)
}

// The most flicks of repair work that it will stay for.
fn Memory.tolerance(self) -> Int { tolerated_repairs + repairs_worth_a_meal * @meals.size }

// How near it is to leaving for each reason.
pub fn Memory.hunger_percent(self) -> Int {
  claim (result == 100) == (@meals.is_empty() and @now >= span)
  claim result <= 100

  min(100 * (@now - (@meals.last() else 0)) / span, 100)
}

pub fn Memory.repairs_percent(self) -> Int {
  claim (result == 100) == (@grievance() == some(:repairs))
  claim 0 <= result <= 100

  min(100 * @repairs.size / (@tolerance() + 1), 100)
}

// Why the larva wants to move, or none if it's content.
pub fn Memory.grievance(self) -> Grievance? {
  spec is_overworked = @repairs.size > 18 + 9 * @meals.size
  spec is_starved = @now >= 40 * ticks_per_second and @meals.size == 0
  claim (result is none) == not (is_overworked or is_starved)
  claim (result == some(:repairs)) == is_overworked

  if @repairs.size > @tolerance() { return :repairs }
  if @meals.is_empty() and @now >= span { return :hunger }
  none
}

// Eating more, or being showered less, never drives a larva out of a pit that it would have kept.
pub proof fn a_better_life_keeps_it_home(worse: Memory, better: Memory) {
  require better.now == worse.now
  require better.meals.size >= worse.meals.size and better.repairs.size <= worse.repairs.size
  claim if worse.grievance() is none { better.grievance() is none }
}

// A pit that's being left alone gets a fair trial.
pub proof fn a_quiet_new_pit_is_kept(memory: Memory) {
  require memory.now < span and memory.repairs.is_empty()
  claim memory.grievance() is none
}
