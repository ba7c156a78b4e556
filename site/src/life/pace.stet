// The tray runs in ticks of a fixed length, so it behaves the same at any speed and frame rate.

pub const ticks_per_second = 30
pub const tick_seconds = 1.0 / F64(ticks_per_second)
