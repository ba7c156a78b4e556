// An adult antlion, from the opening of its cocoon until it's out of sight.
import ../sand/grid
import ../sand/vector { Vector }
import ./pace { tick_seconds }

const drying_seconds = 4.0
const flying_seconds = 7.0

pub data Flier { cocoon: Vector, ticks: Int = 0 }

fn Flier.seconds_aloft(self) -> F64 { max(F64(@ticks) * tick_seconds - drying_seconds, 0.0) }

// How far its wings have unfolded, from 0 to 1.
pub fn Flier.spread(self) -> F64 {
  min(F64(@ticks) * tick_seconds / (0.8 * drying_seconds), 1.0)
}

// How much of its flight is over, from 0 to 1.
pub fn Flier.altitude(self) -> F64 { min(@seconds_aloft() / flying_seconds, 1.0) }

pub fn Flier.is_gone(self) -> Bool { @altitude() == 1.0 }

// It weaves off across the middle of the tray, where it can be admired.
fn Flier.course(self) -> F64 { (grid.middle - @cocoon).angle() }

pub fn Flier.heading(self) -> F64 { @course() + 0.45 * (1.8 * @seconds_aloft()).cos() }

pub fn Flier.position(self) -> Vector {
  time = @seconds_aloft()
  ahead = Vector.polar(@course(), 4.0 * time + 3.2 * time * time)
  @cocoon + ahead + Vector.polar(@course() + 1.57, 2.5 * time * (1.8 * time).sin())
}

test "a flier dries its wings where it emerged, and is gone after eleven seconds" {
  cocoon = each(grid.middle, Vector { x: 15.0, y: 15.0 })
  expect Flier { cocoon, ticks: 110 }.position() == cocoon
  expect Flier { cocoon, ticks: 110 }.spread() == 1.0
  last = Flier { cocoon, ticks: 329 }
  expect not last.is_gone() and Flier { cocoon, ticks: 331 }.is_gone()
}
