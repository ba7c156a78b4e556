import random
import ../sand/landscape

fn on_top_wall(x: Int) -> Vector { Vector { x: F64(x), y: 10.0 } }

test "a door opens in the nearest wall, and asking for it again closes it" {
  var colony = Colony()
  colony.toggle_door(on_top_wall(50))
  expect colony.doors.map(door => door.position) == [Vector { x: 50.0 }]
  colony.toggle_door(on_top_wall(54))
  expect colony.doors.is_empty()
}

test "of two doors side by side, the one that's clicked is the one that closes" {
  var colony = Colony()
  for x in [50, 58, 56] { colony.toggle_door(on_top_wall(x)) }
  expect colony.doors.map(door => door.position.x) == [50.0]
}

// The clicks are all round one corner, so that doors are crowded together on two walls.
type NearCorner = Int where 0 <= it <= 30

test "wherever the doors are, a click on any part of one's arch closes it, and no other" (
  clicks: List<(NearCorner, NearCorner)>,
) {
  var colony = Colony()
  for (x, y) in clicks { colony.toggle_door(Vector { x: F64(x), y: F64(y) }) }
  for door in colony.doors {
    along_wall = if door.position.y == 0.0 { Vector { x: 1.0 } } else { Vector { y: 1.0 } }
    for offset in [-2.6, 0.0, 2.6] {
      var clicked = copy colony
      clicked.toggle_door(door.position + along_wall * offset)
      expect clicked.doors == colony.doors.filter(other => other != door)
    }
  }
}

test "a sixth door is refused, but one of the five can still be closed" {
  var colony = Colony()
  for i in 1..=5 { expect colony.toggle_door(on_top_wall(20 * i)) }
  expect not colony.toggle_door(on_top_wall(150))
  expect colony.toggle_door(on_top_wall(20)) and colony.doors.size == 4
}

test "ants come at about the chosen rate" {
  (traffic, fewest, most) =
    each((Traffic.trickle, 8, 13), (Traffic.steady, 21, 28), (Traffic.swarm, 110, 130))
  var colony = Colony(), sand = landscape.level(500), rng = random.new(1)
  colony.traffic = traffic
  colony.toggle_door(on_top_wall(96))
  for _ in 0..120 * ticks_per_second { colony.tick(edit sand, edit rng) }
  expect fewest <= colony.entered <= most and colony.escaped > 0
}
