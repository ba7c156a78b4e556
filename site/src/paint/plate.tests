import random
import ../keepsake { Dot }
import ../samples { sample }

test "every pit has a number on the paper, and no two overlap, however the pits are crowded" {
  set_time_limit(120s)

  // The spread is in tenths of a cell. Only an old drawing has more than 100 pits.
  (count, spread) = each((5, 1), (100, 1), (100, 300), (100, 1000), (400, 1000))
  var rng = random.new(1)
  whole = sample("Moss", 0)
  stays = List.filled_by(count, _ => Stay {
    ..whole.stays[0],
    center: Dot { x: u16(150 + rng.below(spread)), y: u16(150 + rng.below(spread)) },
  })

  labels = place_numbers(Keepsake { ..whole, stays, earlier_pits: each(0, 1200) })
  expect labels.size == count
  for i, label in labels {
    expect 12.0 < label.center.x < 388.0 and 12.0 < label.center.y < 246.0
    for other in labels[..i] {
      (apart, both) = (other.center - label.center, other.size + label.size)
      expect 2.0 * apart.x.abs() >= both.x or 2.0 * apart.y.abs() >= both.y
    }
  }
}
