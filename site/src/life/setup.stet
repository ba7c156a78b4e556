// The trays that a keeper can start from.
import ../sand/landscape
import ../sand/vector { Vector }
import ./pace { ticks_per_second }
import ./tray { Tray }

fn at(x: Int, y: Int) -> Vector { Vector { x: F64(x), y: F64(y) } }

// The larvae arrive one by one before the keeper does, so there's a pit at every stage to see.
pub fn riverbank(seed: Int) -> Tray {
  var tray = Tray(landscape.banks(), seed)
  tray.colony.toggle_door(at(0, 40))
  tray.colony.toggle_door(at(140, 128))
  for place in [at(42, 48), at(118, 92), at(68, 55), at(146, 56)] {
    tray.add_larva(place)
    for _ in 0..5 * ticks_per_second { tray.tick() }
  }

  tray.add_larva(at(92, 88))
  for _ in 0..2 * ticks_per_second { tray.tick() }
  tray
}
