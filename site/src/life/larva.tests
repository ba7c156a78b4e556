import random
import ../samples { walk, with_travels }
import ../sand/grains { Grains }
import ../sand/grid
import ../sand/landscape
import ../sand/spout { Spout }
import ./pit { scatter }
import ./travels { Home }

// One larva with a tray to itself.
data Alone { larva: Larva, sand: Sand, rng: Rng = random.new(3), news: List<News> = [] }

fn set_down(depth: Size) -> Alone {
  Alone { larva: Larva(1, "Moss", grid.middle, 0.0), sand: landscape.level(depth) }
}

fn Alone.tick(edit self) {
  if @larva.tick(Surroundings {}, edit @sand, edit @rng) is some(news) { @news.push(news) }
  @sand.advance()

  // Whatever it's doing, its trail keeps up with it.
  path = @larva.travels.path
  expect path[path.size - 1].distance_to(@larva.position) < 1.0
}

fn Alone.pass(edit self, seconds: Int) {
  for _ in 0..seconds * ticks_per_second { @tick() }
}

fn Alone.await_trap(edit self) {
  while not @larva.is_hunting() {
    @tick()
    expect @larva.age < 20_000
  }
}

test "a larva with no ants digs, waits forty seconds, and digs again somewhere else" {
  var it = set_down(1000)
  it.await_trap()
  it.pass(39)
  expect it.news == [:settled]
  it.pass(2)
  expect it.news == [:settled, :left(:hunger)]
  it.await_trap()
  [first, second] = it.larva.travels.homes else panic("it has had two homes")
  expect first.left_for == :hunger and first.pit.center.distance_to(second.pit.center) > 5.0

  // The new pit gets its own forty seconds.
  it.pass(39)
  expect it.news == [:settled, :left(:hunger), :settled]
}

fn Alone.shower(edit self, grains: Size) {
  @sand.pour(scatter(@larva.position, 6.0, edit @rng), Grains { fine: grains })
  @tick()
}

test "a sprinkle is repaired, and a steady shower drives the larva out" {
  var it = set_down(1000)
  it.await_trap()
  for _ in 0..45 { it.shower(100) }
  it.pass(8)
  expect it.larva.stage is :waiting(_) and it.larva.memory.repairs.size > 0
  for _ in 0..15 * ticks_per_second { it.shower(100) }
  expect it.news == [:settled, :left(:repairs)]
}

test "a larva catches only what's in its jaws, and one ant at a time" {
  var it = set_down(1000)
  expect not it.larva.try_catch(it.larva.position)
  it.await_trap()
  expect not it.larva.try_catch(it.larva.position + Vector { x: 2.1 })
  expect it.larva.try_catch(it.larva.position + Vector { x: 1.9 })
  expect not it.larva.try_catch(it.larva.position)
}

test "six meals take a larva through two wider pits and a cocoon" {
  var it = set_down(1000), radii = List<F64>()
  for _ in 0..6 {
    it.await_trap()
    radii.push(it.larva.pit()?.radius else 0.0)
    expect it.larva.try_catch(it.larva.position)
  }

  expect radii == [9.5, 9.5, 11.5, 11.5, 13.5, 13.5]
  it.pass(7 + 15)
  expect it.news == [:settled, :molted, :molted, :pupated, :emerged]
}

test "a larva never digs where the sand is too shallow" {
  var it = set_down(each(0, 300))
  it.pass(60)
  expect it.news.is_empty()
}

test "the forty seconds after a meal take in eating and repairs, but not the digging at a molt" {
  meals = each(1, 2)
  var it = set_down(1000)
  for _ in 0..meals {
    it.await_trap()
    it.pass(25)
    expect it.larva.try_catch(it.larva.position)
  }

  var counted = 0, has_repaired = false
  while counted < 1200 {
    expect it.larva.pit() is not none
    if it.larva.stage is not :digging(_) { counted += 1 }
    if it.larva.stage is :repairing(_) { has_repaired = true }
    if counted >= 900 and not has_repaired { it.shower(100) } else { it.tick() }
  }

  expect has_repaired and it.larva.stage is :waiting(_)
  it.tick()
  expect it.news.last() == :left(:hunger) and it.news.has(:molted) == (meals == 2)
}

fn Alone.await_spiral(edit self) {
  while @larva.stage is not :digging(_) { @tick() }
}

// One tick with a cup of fine sand held over the middle of its pit.
fn Alone.drench(edit self) {
  pit = @larva.pit() else panic("it has a pit")
  Spout.cup.sweep(:fine, pit.center, pit.center, edit @sand)
  @tick()
}

// Pours on a digger until five seconds after it reaches the middle. It remembers none of that.
fn Alone.drench_whole_dig(edit self) {
  memory = copy @larva.memory
  pit = @larva.pit() else panic("it has a pit")
  @drench()
  while @larva.position != pit.center { @drench() }
  for _ in 0..150 {
    expect @larva.stage is :digging(_)
    @drench()
  }

  expect @larva.stage == :repairing(pit) and @larva.memory == memory
}

test "sand that's poured on a digger is repair work five seconds after it reaches the middle" {
  var it = Alone { ..set_down(1100), rng: random.new(each(0..8)) }
  it.await_spiral()
  began = it.larva.age
  it.drench_whole_dig()
  expect it.larva.memory.repairs_percent() == 0
  while it.larva.memory.repairs_percent() < 100 {
    it.drench()
    expect it.larva.age - began < 40 * ticks_per_second
  }

  it.drench()
  expect it.news == [:settled, :left(:repairs)]
}

test "sand that's poured on a larva that's widening its pit drives it out within a minute" {
  var it = Alone { ..set_down(1100), rng: random.new(each(0..8)) }
  for _ in 0..2 {
    it.await_trap()
    expect it.larva.try_catch(it.larva.position)
  }

  it.await_spiral()
  began = it.larva.age
  it.drench_whole_dig()
  while it.larva.pit() is not none {
    it.drench()
    expect it.larva.age - began < 60 * ticks_per_second
  }

  expect it.news == [:settled, :molted, :left(:repairs)] and it.larva.meals == 2
}

test "a larva that has run out of time to dig can catch an ant" {
  var it = set_down(1100)
  it.await_spiral()
  it.drench_whole_dig()
  expect it.larva.try_catch(it.larva.position)
}

test "left alone on fine or coarse sand, it finishes each pit and leaves it forty seconds later" {
  grains = each(Grains { fine: 1100 }, Grains { coarse: 1100 })
  var it = Alone { ..set_down(0), sand: landscape.lay(_ => grains), rng: random.new(each(0..3)) }
  while it.larva.age < 300 * ticks_per_second {
    it.await_trap()
    expect it.larva.stage is :waiting(_)
    it.pass(40)
    expect it.news.last() == :settled
    it.tick()
    expect it.news.last() == :left(:hunger)
  }
}

test "a larva whose travels have all been dropped behaves just like one that has them" {
  var whole = set_down(1000)
  while whole.news.last() != :left(:hunger) { whole.tick() }
  var travels = copy whole.larva.travels
  walk(edit travels, 8000)
  expect travels.homes.is_empty() and travels.start() is none
  var cut = Alone { ..whole, larva: with_travels(whole.larva, travels) }
  for _ in 0..120 * ticks_per_second {
    _ = whole.larva.tick(Surroundings {}, edit whole.sand, edit whole.rng)
    _ = cut.larva.tick(Surroundings {}, edit cut.sand, edit cut.rng)
    whole.sand.advance()
    cut.sand.advance()
    expect Larva { ..cut.larva, travels: whole.larva.travels } == whole.larva
  }

  expect cut.larva.travels.pit_count() == 3 and whole.larva.travels.pit_count() == 3
}

fn Alone.feed(edit self, meals: Int) {
  for _ in 0..meals {
    @await_trap()
    expect @larva.try_catch(@larva.position)
  }

  @await_trap()
}

test "a larva that's carried digs close by, as wide as it has grown" {
  set_time_limit(120s)
  (meals, radius) = each((0, 9.5), (3, 11.5), (5, 13.5))
  var fed = set_down(1100)
  fed.feed(meals)
  there = Vector { x: 150.0, y: 64.0 }
  for seed in 0..20 {
    var it = Alone { ..fed, rng: random.new(seed) }
    it.larva.lift()
    it.larva.carry_to(there)
    it.pass(12)
    pit = it.larva.pit() else panic("it has begun to dig")
    expect pit.radius == radius and pit.center.distance_to(there) < 13.0
  }
}

test "a lifted larva loses its pit and forgets it, and keeps its meals and its centimeters" {
  var it = set_down(1100)
  it.feed(3)
  it.pass(5)
  before = copy it.larva
  it.larva.lift()
  it.larva.carry_to(Vector { x: 150.0, y: 64.0 })
  expect it.larva.pit() is none and it.larva.memory == Memory() and it.larva.meals == 3
  expect it.larva.travels.distance == before.travels.distance and it.larva.age == before.age
  it.await_trap()
  [first, second] = it.larva.travels.homes else panic("it has had two homes")
  expect first == Home { ..before.travels.homes[0], was_lifted_out: true }
  expect not second.was_lifted_out
}

test "lifting a larva that has left its pit doesn't change that pit's story" {
  var it = set_down(1000)
  while it.news.last() != :left(:hunger) { it.tick() }
  homes = copy it.larva.travels.homes
  it.larva.lift()
  expect it.larva.travels.homes == homes
}
