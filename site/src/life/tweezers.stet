// Which animal the tweezers would close on.
import ../sand/vector { Vector }
import ./ant { Ant }
import ./larva { Larva }

// This is six cells.
const reach = 600

// An animal, by its place in the list of its kind.
pub type Target = larva(Size) | ant(Size)

// This is in hundredths of a cell, so that rounding in the pointer's place doesn't break a tie.
fn gap(aim: Vector, animal: Vector) -> Int {
  (100.0 * aim.distance_to(animal)).round().to_int_clamped()
}

pub fn nearest_target(larvae: [Larva], ants: [Ant], aim: Vector) -> Target? {
  claim is_nearest(result, larvae, ants, aim)

  var found: Target? = none, nearest = reach + 1
  for i, larva in larvae {
    invariant is_nearest(found, larvae[..i], [], aim)
      and nearest == gap_to(found, larvae, ants, aim)

    distance = gap(aim, larva.position)
    if distance < nearest { (found, nearest) = (:larva(i), distance) }
  }

  for i, ant in ants {
    invariant is_nearest(found, larvae, ants[..i], aim)
      and nearest == gap_to(found, larvae, ants, aim)

    distance = gap(aim, ant.position)
    if distance < nearest { (found, nearest) = (:ant(i), distance) }
  }

  found
}

// Whether this is the nearest animal within six cells, if there is one. A larva wins a tie.
spec fn is_nearest(target: Target?, larvae: [Larva], ants: [Ant], aim: Vector) -> Bool {
  least = gap_to(target, larvae, ants, aim)
  (target is none or least <= 600)
    and (every ant in ants { gap(aim, ant.position) >= least })
    and every larva in larvae {
      gap(aim, larva.position) >= least + (if target is some(:ant(_)) { 1 } else { 0 })
    }
}

// What isn't there is just out of reach.
spec fn gap_to(target: Target?, larvae: [Larva], ants: [Ant], aim: Vector) -> Int {
  match target {
    some(:larva(i)) if i < larvae.size => gap(aim, larvae[i].position)
    some(:ant(i)) if i < ants.size => gap(aim, ants[i].position)
    else => 601
  }
}
