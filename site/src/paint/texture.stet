// What sand looks like close up, as a square of pixels that tiles.
import math { tau }
import random { Rng }

pub const side = 256

const pebbles_across = 64
const pebble_size = side / pebbles_across

pub data Color { red: F64 = 0.0, green: F64 = 0.0, blue: F64 = 0.0 }
pub Color is vector

const fine_color = Color { red: 232.0, green: 203.0, blue: 152.0 }

const board_color = Color { red: 120.0, green: 86.0, blue: 58.0 }

const pebble_colors = [
  Color { red: 176.0, green: 128.0, blue: 94.0 },
  Color { red: 164.0, green: 112.0, blue: 80.0 },
  Color { red: 190.0, green: 146.0, blue: 108.0 },
  Color { red: 146.0, green: 114.0, blue: 94.0 },
  Color { red: 182.0, green: 132.0, blue: 92.0 },
  Color { red: 202.0, green: 170.0, blue: 136.0 },
]

// A pixel shows its `coarse` color where the surface's coarseness, from 0 to 1, is over its `rank`.
// A whole pebble has one rank, so mixed sand is speckled and not muddy.
pub data Texel { fine: Color, coarse: Color, board: Color, rank: F64 }

data Pebble { x: F64, y: F64, color: Color, rank: F64 }

pub fn texels() -> List<Texel> {
  var rng = random.new(7)
  pebbles = List.filled_by(pebbles_across * pebbles_across, _ => random_pebble(edit rng))
  List.filled_by(side * side, i => texel(pebbles, i % side, i / side, rng.float()))
}

fn random_pebble(edit rng: Rng) -> Pebble {
  color = pebble_colors[rng.below(pebble_colors.size)]
  (x, y) = (rng.float() * F64(pebble_size), rng.float() * F64(pebble_size))
  Pebble { x, y, color, rank: rng.float() }
}

// Each pixel belongs to the nearest pebble, which is lit from the top left.
fn texel(pebbles: [Pebble], x: Int, y: Int, sparkle: F64) -> Texel {
  var nearest = 0, distance = 999.0, lean = 0.0
  for row in y / pebble_size - 1..=y / pebble_size + 1 {
    for column in x / pebble_size - 1..=x / pebble_size + 1 {
      index = row.floor_mod(pebbles_across) * pebbles_across + column.floor_mod(pebbles_across)
      dx = F64(x - column * pebble_size) - pebbles[index].x
      dy = F64(y - row * pebble_size) - pebbles[index].y
      if dx * dx + dy * dy < distance {
        (nearest, distance, lean) = (index, dx * dx + dy * dy, dx + dy)
      }
    }
  }

  Texel {
    fine: fine_color * (0.92 + 0.16 * sparkle),
    coarse: pebbles[nearest].color * (1.04 - 0.045 * lean - 0.012 * distance),
    board: board_color * (wood_grain(x, y) + 0.05 * sparkle),
    rank: pebbles[nearest].rank,
  }
}

// Two planks to a tile, with a dark seam between them.
fn wood_grain(x: Int, y: Int) -> F64 {
  if y % (side / 2) < 2 { return 0.6 }
  wave = 2.5 * (tau * F64(x) / F64(side) + 0.05 * F64(y)).sin()
  0.95 + 0.04 * (0.9 * F64(y) + wave).sin() + 0.03 * (0.23 * F64(y)).sin()
}
