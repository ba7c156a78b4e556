// The trays that a keeper can start from.
import ../sand/landscape
import ../sand/sand { Sand }
import ../sand/vector { Vector }
import ./larva { Larva }
import ./pace { ticks_per_second }
import ./tray { Tray }

pub table Setup | title: Str      | description: Str {
  riverbank     | "Riverbank"     | "Five larvae, two doors, and drifts of coarse sand."
  crowd         | "Crowded house" | "Twelve larvae and one door. There will be sand everywhere."
  level         | "Level sand"    | "Smooth, fine sand, with nobody in it yet."
  bare          | "Bare tray"     | "Just the boards. Pour it yourself, by the bucket."
}

// The larvae are numbered from `first_id`, so that a new tray can have new names. It gets only as
// many as the jar leaves room for.
pub fn Setup.make(self, seed: Int, first_id: Size = 0, take jar: List<Larva> = []) -> Tray {
  proved require every larva in jar { larva.travels.is_up_to_date() }
  claim identical(result.jar, jar) and result.held is none and result.edits == 0

  var tray = Tray(@sand(), seed, first_id: first_id, jar: jar)
  match self {
    :riverbank => stock_riverbank(edit tray)
    :crowd => stock_crowd(edit tray)
    :level | :bare => {}
  }

  // Stocking it was none of the keeper's doing.
  tray.edits = 0
  tray
}

// The tray that takes the place of this one, which counts as a change to it.
pub fn Setup.replace(self, previous: Tray, seed: Int) -> Tray {
  claim identical(result.jar, previous.survivors()) and result.held is none

  var tray = @make(seed, first_id: previous.next_id, jar: previous.survivors())
  tray.edits = previous.edits + 1
  tray
}

fn Setup.sand(self) -> Sand {
  match self {
    :riverbank => landscape.banks()
    :crowd | :level => landscape.level(1100)
    :bare => Sand()
  }
}

fn at(x: Int, y: Int) -> Vector { Vector { x: F64(x), y: F64(y) } }

// The larvae arrive one by one before the keeper does, so there's a pit at every stage to see.
fn stock_riverbank(edit tray: Tray) {
  tray.colony.toggle_door(at(0, 40))
  tray.colony.toggle_door(at(140, 128))
  for place in [at(42, 48), at(118, 92), at(68, 55), at(146, 56)] {
    tray.add_larva(place)
    for _ in 0..5 * ticks_per_second { tray.tick() }
  }

  tray.add_larva(at(92, 88))
  for _ in 0..2 * ticks_per_second { tray.tick() }
}

fn stock_crowd(edit tray: Tray) {
  tray.colony.toggle_door(at(0, 64))
  for row in 0..3 {
    for column in 0..4 {
      tray.add_larva(at(50 + 28 * column + 10 * (row % 2), 38 + 26 * row))
    }
  }
}
