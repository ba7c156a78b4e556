// The tray that's on the page, and the passing of its time.
import ./life/pace { tick_seconds }
import ./life/setup
import ./life/tray { Tray }

pub var tray: Tray = setup.riverbank(Random.below(1_000_000_000))

// Time that has passed, but doesn't yet make a whole tick. Starting partway keeps the ticks evenly
// spaced on a screen whose frames divide them exactly.
var spare_seconds = tick_seconds / 4.0

// Returns how many ticks that came to.
pub fn pass_time(seconds: F64) -> Int {
  @spare_seconds += seconds
  ticks = (@spare_seconds / tick_seconds).to_int_clamped(0, 1000)
  @spare_seconds -= F64(ticks) * tick_seconds
  for _ in 0..ticks { @tray.tick() }
  ticks
}
