// The trays that a keeper can start from.
import ../sand/landscape
import ../sand/sand { Sand }
import ../sand/vector { Vector }
import ./plan { Arrival, Plan }
import ./tray { Tray }

// This is how many grains deep a level tray is laid.
const depth = 1100

pub table Setup | title: Str      | description: Str {
  riverbank     | "Riverbank"     | "Five larvae, two doors, and drifts of coarse sand."
  crowd         | "Crowded house" | "Twelve larvae and one door. There will be sand everywhere."
  level         | "Level sand"    | "Smooth, fine sand, with nobody in it yet."
  bare          | "Bare tray"     | "Just the boards. Pour it yourself, by the bucket."
}

pub fn Setup.make(self, seed: Int) -> Tray {
  claim result.jar.is_empty() and result.held_larva is none and result.edits == 0

  Tray(@plan(), seed)
}

pub fn Setup.replace(self, previous: Tray, seed: Int) -> Tray {
  claim identical(result.jar, previous.jar_with_held_larva()) and result.held_larva is none

  previous.successor(@plan(), seed)
}

fn Setup.plan(self) -> Plan {
  match self {
    :riverbank => riverbank()
    :crowd => crowd()
    :level => Plan { sand: landscape.level(depth) }
    :bare => Plan { sand: Sand() }
  }
}

fn at(x: Int, y: Int) -> Vector { Vector { x: F64(x), y: F64(y) } }

// The larvae arrive one by one before the keeper does, so there's a pit at every stage to see.
fn riverbank() -> Plan {
  Plan {
    sand: landscape.banks(),
    doors: [at(0, 40), at(140, 128)],
    arrivals: [
      Arrival { place: at(42, 48), seconds: 5 },
      Arrival { place: at(118, 92), seconds: 5 },
      Arrival { place: at(68, 55), seconds: 5 },
      Arrival { place: at(146, 56), seconds: 5 },
      Arrival { place: at(92, 88), seconds: 2 },
    ],
  }
}

fn crowd() -> Plan {
  var arrivals = List<Arrival>()
  for row in 0..3 {
    for column in 0..4 {
      arrivals.push(Arrival { place: at(50 + 28 * column + 10 * (row % 2), 38 + 26 * row) })
    }
  }

  Plan { sand: landscape.level(depth), doors: [at(0, 64)], arrivals }
}
