// The record of where a larva has been, from which its drawing is made.
import json { Json }
import ../sand/vector { Vector }
import ./memory { Grievance }
import ./pit { Pit }

pub const most_points = 4000
const most_homes = 100
const points_dropped_at_once = 1000
const coarsest_spacing = 3.6

// `left_for` is none unless its owner chose to give it up. `last_point` is the place in the path
// where the trail that dug it ends. An old save doesn't have that, so there it's past the end.
pub data Home {
  pit: Pit,
  meals: Int = 0,
  left_for: Grievance? = none,
  last_point: Int = most_points,
  was_lifted_out: Bool = false,
}

pub Home is Json

fn Home.is_lived_in(self) -> Bool { @left_for is none and not @was_lifted_out }

// What's known of the early travels that are no longer kept. `left_for` is why the last of
// those pits was given up.
pub data Dropped { points: Int = 0, pits: Int = 0, meals: Int = 0, left_for: Grievance? = none }
pub Dropped is Json

// A point is kept each time that the larva has gone `spacing` cells. `distance` is in cells too.
// `carries` has the place of each point that it was carried to, from the point before.
pub type Travels {
  pub readonly path: List<Vector>,
  pub readonly homes: List<Home> = [],
  pub readonly distance: F64 = 0.0,
  pub readonly spacing: F64 = 0.9,
  pub readonly dropped: Dropped = Dropped {},
  pub readonly carries: List<Int> = [],
}
  claim 1 <= @path.size <= most_points
  claim every carry in @carries { 1 <= carry <= @path.size }
  claim every pub method {
    if old @is_up_to_date() { @is_up_to_date() }
  }
  // Whatever is dropped, the whole life's figures stay as they were.
  claim every pub method except [move_in] { @pit_count() == old @pit_count() }
  claim every pub method except [note_meal] { @meal_count() == old @meal_count() }
  claim every pub method except [note_step] { identical(@distance, old @distance) }

pub Travels is Json

// Only an old save's travels can be otherwise.
pub spec fn Travels.is_up_to_date(self) -> Bool {
  @homes.size <= 100
    and not @spacing > 3.6
    and every home in @homes { home.last_point < @path.size }
}

spec fn Travels.meal_count(self) -> Int { @dropped.meals + @homes.sum(home => home.meals) }

pub fn Travels.new(start: Vector) -> Travels { Travels { path: [start] } }

// Where the larva was set down, or none if that part of the path has been dropped.
pub fn Travels.start(self) -> Vector? {
  if @dropped.points == 0 { @path[0] } else { none }
}

// This counts the pits that have been dropped too.
pub fn Travels.pit_count(self) -> Int { @dropped.pits + @homes.size }

// Why the larva gave up its latest pit, if it has.
pub fn Travels.last_grievance(self) -> Grievance? {
  if @homes.last() is some(home) { home.left_for } else { @dropped.left_for }
}

pub fn Travels.note_step(edit self, from: Vector, to: Vector) {
  claim identical(@distance, old @distance + from.distance_to(to))

  // Only a full path loses points, and if it isn't thinned, it keeps its latest 3,000.
  claim @dropped.points == old @dropped.points
    or (old @path.size == 4000 and identical(@path, old @path[1000..] + [to]))

  @distance += from.distance_to(to)
  if @path[@path.size - 1].distance_to(to) < @spacing { return }
  @add_point(to)

  // In its pit, a larva moves only to dig.
  last_point = @path.size - 1
  @change_home((edit home) => if home.is_lived_in() { home.last_point = last_point })
}

pub fn Travels.note_carry(edit self, from: Vector, to: Vector) {
  if from == to { return }
  if @path[@path.size - 1] != from { @add_point(from) }

  // Making room for the second end mustn't thin the first away.
  @carries.push(@path.size)
  @add_point(to)
}

fn Travels.add_point(edit self, point: Vector) {
  claim if old @is_up_to_date() { @is_up_to_date() }
  claim @pit_count() == old @pit_count() and @meal_count() == old @meal_count()
  claim identical(@distance, old @distance)
  claim @dropped.points == old @dropped.points
    or (old @path.size == 4000 and identical(@path, old @path[1000..] + [point]))

  // A larva that's never fed roams for ever, so a long path gets coarser. When any coarser would
  // lose its loops, it loses its oldest part instead.
  if @path.size == most_points and not @try_to_thin() { @drop_oldest_points() }
  @path.push(point)
}

// Keeps every other point, and both ends of each carry. Returns whether that made any room.
fn Travels.try_to_thin(edit self) -> Bool {
  claim if old @is_up_to_date() { @is_up_to_date() }
  claim if result { @path.size < old @path.size } else { identical(self, old self) }
  claim identical(@dropped, old @dropped) and identical(@distance, old @distance)
  claim @pit_count() == old @pit_count() and @meal_count() == old @meal_count()

  // Each carry has the same two ends as before.
  claim @carries.size == old @carries.size
  claim every i, carry in old @carries {
    identical(@path[@carries[i] - 1], old @path[carry - 1])
      and if carry < old @path.size { identical(@path.get(@carries[i]), old @path.get(carry)) }
  }

  if not 2.0 * @spacing <= coarsest_spacing { return false }

  // `places` has the new place of each point, or of the last one before it that's kept.
  carried_to = Set.of(@carries)
  var kept = List<Vector>(), places = List<Int>()
  for i, point in @path {
    invariant places.size == i and kept.size <= i and (i == 0 or places[i - 1] == kept.size - 1)
    invariant every place in places { 0 <= place < kept.size }
    invariant every carry in @carries {
      (if carry <= i { identical(kept[places[carry - 1]], @path[carry - 1]) })
        and if carry < i { identical(kept.get(places[carry - 1] + 1), @path.get(carry)) }
    }

    if i % 2 == 0 or carried_to.has(i) or carried_to.has(i + 1) { kept.push(point) }
    places.push(kept.size - 1)
  }

  if kept.size == @path.size { return false }
  @path = kept
  @spacing *= 2.0
  for edit home in @homes { home.last_point = places[home.last_point] }
  for edit carry in @carries { carry = places[carry - 1] + 1 }
  true
}

fn Travels.drop_oldest_points(edit self) {
  require @path.size == most_points

  while @homes.first() is some(home) and home.last_point < points_dropped_at_once {
    invariant if old @is_up_to_date() { @is_up_to_date() }

    @drop_oldest_home()
  }

  @path.remove_range(0, points_dropped_at_once)
  @dropped.points += points_dropped_at_once
  for edit home in @homes { home.last_point -= points_dropped_at_once }
  @carries.retain(carry => carry > points_dropped_at_once)
  for edit carry in @carries { carry -= points_dropped_at_once }
}

fn Travels.drop_oldest_home(edit self) {
  require not @homes.is_empty()

  home = @homes.remove(0)
  @dropped.pits += 1
  @dropped.meals += home.meals
  @dropped.left_for = home.left_for
}

pub fn Travels.move_in(edit self, pit: Pit) {
  claim @pit_count() == old @pit_count() + 1

  if @homes.size >= most_homes { @drop_oldest_home() }
  @homes.push(Home { pit, last_point: @path.size - 1 })
}

pub fn Travels.widen(edit self, pit: Pit) { @change_home((edit home) => home.pit = pit) }
pub fn Travels.note_meal(edit self) { @change_home((edit home) => home.meals += 1) }

pub fn Travels.move_out(edit self, reason: Grievance) {
  @change_home((edit home) => home.left_for = reason)
}

pub fn Travels.lift_out(edit self) { @change_home((edit home) => home.was_lifted_out = true) }

fn Travels.change_home(edit self, change: fn(edit Home)) {
  if not @homes.is_empty() { change(edit @homes[@homes.size - 1]) }
}

// Travels that were saved before any were dropped may have too many pits, or too wide a spacing.
// They have no version of their own, so that a tab with the old page can still read the new save.
pub fn Travels.bring_up_to_date(edit self) {
  claim @is_up_to_date() and identical(@path, old @path)
  claim if old @is_up_to_date() { identical(self, old self) }

  while @homes.size > most_homes { @drop_oldest_home() }

  // Every spiral ends within two spacings of its center. So the point that's found is no earlier
  // than the true one, and is later only if the larva passed that way again.
  var end = @path.size - 1
  for i in reverse 0..@homes.size {
    invariant end < @path.size
    invariant every later in i + 1..@homes.size { @homes[later].last_point < @path.size }
    invariant if old @is_up_to_date() { identical(self, old self) }

    home = copy @homes[i]
    if home.last_point < @path.size { continue }
    if not home.is_lived_in() {
      end = @path[..=end].find_last_where(it => it.distance_to(home.pit.center) < 2.0 * @spacing)
        else end
    }

    @homes[i].last_point = end
  }

  if @spacing > coarsest_spacing { @spacing = coarsest_spacing }
}

// A cell is two millimeters wide.
pub fn Travels.centimeters(self) -> Int { (@distance / 5.0).round().to_int_clamped() }

test "a long path is thinned, and keeps its start, its end and its length" {
  var travels = Travels(Vector {})
  for step in 1..=5000 {
    travels.note_step(Vector { x: F64(step - 1) }, Vector { x: F64(step) })
  }

  expect travels.path.size == 2501 and travels.centimeters() == 1000
  expect travels.path.first() == Vector {} and travels.path.last() == Vector { x: 5000.0 }
}

test "a path keeps every point until it has 4,000" {
  var travels = Travels(Vector {})
  for step in 1..=4000 {
    expect travels.path.size == step
    travels.note_step(Vector { x: F64(step - 1) }, Vector { x: F64(step) })
  }

  expect travels.path.size == 2001
}

test "steps that are too small to draw still count toward the distance" {
  var travels = Travels(Vector {})
  for _ in 0..50 {
    travels.note_step(Vector {}, Vector { y: 0.5 })
    travels.note_step(Vector { y: 0.5 }, Vector {})
  }

  expect travels.path.size == 1 and travels.centimeters() == 10
}

test "meals and the reason for leaving go with the pit that they belong to" {
  (first, second) = (Pit { center: Vector {}, radius: 1.0 }, Pit { center: Vector {}, radius: 2.0 })
  var travels = Travels(Vector {})
  travels.move_in(first)
  travels.move_out(:hunger)
  travels.move_in(second)
  travels.note_meal()
  expect travels.homes == [
    Home { pit: first, left_for: :hunger, last_point: 0 },
    Home { pit: second, meals: 1, last_point: 0 },
  ]
}
