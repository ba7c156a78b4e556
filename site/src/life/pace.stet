// The tray runs in ticks of a fixed length, so it behaves the same at any speed and frame rate.

pub const ticks_per_second = 30
pub const tick_seconds = 1.0 / F64(ticks_per_second)

// Minutes and seconds.
pub fn clock_face(ticks: Int) -> Text {
  seconds = ticks / ticks_per_second
  "{seconds / 60}:{(seconds % 60).zero_pad(2)}"
}

expect clock_face(29) == "0:00" and clock_face(1950) == "1:05"
