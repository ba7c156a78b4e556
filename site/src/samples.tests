// A keepsake for tests, with numbers that are easy to work with.
import ./keepsake { Dot, Keepsake, Stay }

// A larva that went right along the top, dug once in vain, and then fed well further down.
pub fn sample(name: Str, day: Int) -> Keepsake {
  Keepsake {
    name,
    emerged_at: Moment.checked_from_ms(1_800_000_000_000 + day * 86_400_000) else panic("it fits"),
    lifetime_ticks: 5550,
    centimeters: 148,
    path: [
      Dot { x: 400, y: 300 },
      Dot { x: 900, y: 300 },
      Dot { x: 1400, y: 300 },
      Dot { x: 1400, y: 900 },
    ],
    stays: [
      Stay { center: Dot { x: 900, y: 300 }, radius: 95, meals: 0, ending: :hunger },
      Stay { center: Dot { x: 1400, y: 900 }, radius: 135, meals: 6, ending: :cocoon },
    ],
  }
}
