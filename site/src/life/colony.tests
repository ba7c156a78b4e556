import random
import ../sand/landscape

fn on_top_wall(x: Int) -> Vector { Vector { x: F64(x), y: 10.0 } }

test "a door opens in the nearest wall, and asking for it again closes it" {
  var colony = Colony()
  colony.toggle_door(on_top_wall(50))
  expect colony.doors.map(door => door.position) == [Vector { x: 50.0 }]
  colony.toggle_door(on_top_wall(54))
  expect colony.doors.is_empty()
}

test "of two doors side by side, the one that's clicked is the one that closes" {
  var colony = Colony()
  for x in [50, 58, 56] { colony.toggle_door(on_top_wall(x)) }
  expect colony.doors.map(door => door.position.x) == [50.0]
}

test "a sixth door is refused, but one of the five can still be closed" {
  var colony = Colony()
  for i in 1..=5 { expect colony.toggle_door(on_top_wall(20 * i)) }
  expect not colony.toggle_door(on_top_wall(150))
  expect colony.toggle_door(on_top_wall(20)) and colony.doors.size == 4
}

test "ants come at about the chosen rate" {
  (traffic, fewest, most) =
    each((Traffic.trickle, 8, 13), (Traffic.steady, 21, 28), (Traffic.swarm, 110, 130))
  var colony = Colony(), sand = landscape.level(500), rng = random.new(1)
  colony.traffic = traffic
  colony.toggle_door(on_top_wall(96))
  for _ in 0..120 * ticks_per_second { colony.tick(edit sand, edit rng) }
  expect fewest <= colony.entered <= most and colony.escaped > 0
}
