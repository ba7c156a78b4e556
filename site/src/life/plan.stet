// What a new tray is laid with, before the keeper sees it.
import ../sand/sand { Sand }
import ../sand/vector { Vector }

// A larva that's set down at `place`. The tray then runs for `seconds` before the next one comes.
pub data Arrival { place: Vector, seconds: Int = 0 }

// Each door opens in the wall that's nearest to its point.
pub data Plan { sand: Sand, doors: List<Vector> = [], arrivals: List<Arrival> = [] }
