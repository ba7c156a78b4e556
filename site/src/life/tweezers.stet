// Which animal the tweezers would close on.
import ../sand/vector { Vector }
import ./ant { Ant }
import ./larva { Larva }

// This is six cells.
const reach = 600

// An animal, by its place in the list of its kind.
pub type Target = larva(Size) | ant(Size)

// This is in hundredths of a cell, so that rounding in the pointer's place doesn't break a tie.
fn gap(aim: Vector, animal: Vector) -> Int {
  (100.0 * aim.distance_to(animal)).round().to_int_clamped()
}

pub fn nearest_target(larvae: [Larva], ants: [Ant], aim: Vector) -> Target? {
  var found: Target? = none, nearest = reach + 1
  for i, larva in larvae {
    distance = gap(aim, larva.position)
    if distance < nearest { (found, nearest) = (:larva(i), distance) }
  }

  for i, ant in ants {
    distance = gap(aim, ant.position)
    if distance < nearest { (found, nearest) = (:ant(i), distance) }
  }

  found
}
