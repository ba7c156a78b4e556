import random

const tray = Sheet {
  low: Vector {},
  high: Vector { x: 192.0, y: 128.0 },
  clearance: 2.5,
  side: tau / 4.0,
}

// These are in cells: a short name on a large screen, and a long one on a small phone.
const sizes = [Vector { x: 7.0, y: 3.4 }, Vector { x: 34.0, y: 7.5 }]

fn name_at(x: F64, y: F64, size: Vector) -> Mark {
  Mark { at: Vector { x: x.clamp(3.0, 189.0), y: y.clamp(3.0, 125.0) }, size, gap: 3.5 }
}

fn expect_readable(sheet: Sheet, marks: [Mark]) {
  labels = sheet.place(marks)
  expect labels.map(label => label.owner) == marks.map(mark => mark.at)
  for i, label in labels {
    (low, high) = (label.center - label.size / 2.0, label.center + label.size / 2.0)
    expect low.x > sheet.low.x - 0.001 and high.x < sheet.high.x + 0.001
    expect low.y > sheet.low.y - 0.001 and high.y < sheet.high.y + 0.001
    for j, other in labels {
      if i == j { continue }
      (start, end) = (other.center - other.size / 2.0, other.center + other.size / 2.0)
      expect max(max(start.x - high.x, low.x - end.x), max(start.y - high.y, low.y - end.y))
        > -0.001
      expect label.has_line()
        or label.center.distance_to(label.owner) < label.center.distance_to(other.owner)
    }
  }
}

test "in any crowd, no names overlap, and each is nearest to its own larva or has a line to it" (
  x: u8,
  y: u8,
  spread: u8,
  seed: u8,
) {
  var rng = random.new(seed), marks = List<Mark>()
  size = each(sizes[0], sizes[1])
  for _ in 0..12 {
    marks.push(
      name_at(F64(x) + F64(spread) * rng.float(), F64(y) + F64(spread) * rng.float(), size)
    )
  }

  expect_readable(tray, marks)
}

test "twelve long names fit on a phone, with all their larvae on one spot" {
  (x, y) = (each(3.0, 96.0, 189.0), each(3.0, 64.0, 125.0))
  expect_readable(tray, List.filled(12, name_at(x, y, sizes[1])))
}

test "larvae in neighboring pits need no lines, and each name is just under its larva" {
  size = each(sizes[0], Vector { x: 18.0, y: 6.5 })
  marks = List.filled_by(12, i => name_at(50.0 + 19.0 * F64(i % 4), 40.0 + 19.0 * F64(i / 4), size))
  for label in tray.place(marks) {
    expect not label.has_line()
    expect label.center.distance_to(label.owner + Vector { y: 3.5 + size.y / 2.0 }) < 0.001
  }
}

test "a name stays where it was for as long as that will do, but gives up a line that it doesn't need" {
  mark = name_at(96.0, 64.0, sizes[0])
  expect tray.place([Mark { ..mark, last_choice: 5 }])[0].choice == 5
  expect tray.place([Mark { ..mark, last_choice: 40 }])[0].choice == 0
}
