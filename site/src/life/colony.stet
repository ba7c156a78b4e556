// The ants, and the doors that they come in by.
import json { Json }
import random { Rng }
import ../sand/sand { Sand }
import ../sand/vector { Vector }
import ./ant { Ant }
import ./door { Door }
import ./pace { ticks_per_second }

pub const most_doors = 5

// A door that's asked for within this many cells of another is taken to mean that one.
const door_spacing = 7.0

// `seconds` is the average time from one ant to the next at each door.
pub table Traffic | label: Str | seconds: Int {
  trickle         | "Trickle"  | 12
  steady          | "Steady"   | 5
  swarm           | "Swarm"    | 1
}

pub Traffic is Json

// `held` is the ant that's in the keeper's tweezers. It's part of a saved tray's form, so it keeps
// that name and its place here. To learn what the tweezers hold, ask `Tray.held`.
pub type Colony {
  pub traffic: Traffic = :steady,
  pub readonly doors: List<Door> = [],
  pub readonly ants: List<Ant> = [],
  pub readonly entered: Int = 0,
  pub readonly caught: Int = 0,
  pub readonly escaped: Int = 0,
  pub readonly held: Ant? = none,
}
  claim @doors.size <= most_doors
  // Every ant that came in is still walking, or is held, or was caught once, or got away.
  claim @entered == @ants.size + (if @held is none { 0 } else { 1 }) + @caught + @escaped
  claim every pub method except [lift, set_down, put_back] { identical(@held, old @held) }

pub Colony is Json

// Whether as many ants have come in, are here, were caught and got away as in the other.
pub spec fn Colony.has_same_tally(self, other: Colony) -> Bool {
  (@entered, @caught, @escaped) == (other.entered, other.caught, other.escaped)
    and @ants.size + (if @held is none { 0 } else { 1 })
      == other.ants.size + (if other.held is none { 0 } else { 1 })
}

// Whether this is `earlier`, with any ant that was held back where it came from.
pub spec fn Colony.is_put_back_from(self, earlier: Colony) -> Bool {
  identical(self, Colony { ..earlier, ants: @ants, held: none })
    and identical(
      @ants,
      if earlier.held is some(ant) { earlier.ants + [ant] } else { earlier.ants },
    )
}

pub fn Colony.new() -> Colony { Colony {} }

// Which door is already in the wall by this point. If two are, it's the nearer.
pub fn Colony.find_door(self, point: Vector) -> Size? {
  wanted = Door.nearest(point).position
  var found: Size? = none, nearest = door_spacing
  for i, door in @doors {
    distance = door.position.distance_to(wanted)
    if distance < nearest { (found, nearest) = (i, distance) }
  }

  found
}

// Closes the door that's there, or opens one. Returns false if there are too many to open another.
pub fn Colony.toggle_door(edit self, point: Vector) -> ignorable Bool {
  if @find_door(point) is some(index) {
    _ = @doors.remove(index)
  } else if @doors.size < most_doors {
    @doors.push(Door.nearest(point))
  } else {
    return false
  }

  true
}

pub fn Colony.tick(edit self, edit sand: Sand, edit rng: Rng) {
  claim sand.stock == old sand.stock

  @admit(edit rng)
  for i in reverse 0..@ants.size {
    @ants[i].walk(edit sand, edit rng)
    if @ants[i].has_left() {
      _ = @ants.remove(i)
      @escaped += 1
    }
  }
}

fn Colony.admit(edit self, edit rng: Rng) {
  average = @traffic.seconds * ticks_per_second
  for edit door in @doors {
    // A long wait is cut short if the traffic has been turned up since it began.
    door.wait = min(door.wait - 1, average * 3 / 2)
    if door.wait > 0 { continue }
    door.wait = rng.between(average / 2, average * 3 / 2)
    @ants.push(Ant.entering(door, edit rng))
    @entered += 1
  }
}

pub fn Colony.lose(edit self, index: Size) {
  require index < @ants.size
  claim identical(@ants, old @ants[..index] + old @ants[index + 1..])

  _ = @ants.remove(index)
  @caught += 1
}

pub fn Colony.lift(edit self, index: Size) {
  require index < @ants.size and @held is none

  @held = @ants.remove(index)
}

pub fn Colony.set_down(edit self, at: Vector) {
  if edit @held is some(ant) { ant.carry_to(at) }
  @put_back()
}

pub fn Colony.put_back(edit self) {
  claim @is_put_back_from(old self)

  if @held.take() is some(ant) { @ants.push(ant) }
}
