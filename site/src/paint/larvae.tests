import ../life/tray { Tray }
import ../samples { moss_on_the_move, pass, reloaded }

fn wake_in(tray: Tray) -> List<Vector> { wake_of(tray.larvae[0], tray.ticks_since_shake()) }

test "after a shake, a wake has only what has been cut since, even once the note has gone" {
  var tray = moss_on_the_move()
  expect wake_in(tray).size > 60
  tray.shake()
  expect wake_in(tray).is_empty()
  shaken_at = tray.larvae[0].travels.path.size
  for _ in 0..12 { tray.note("Moss", :did(:caught)) }
  tray = reloaded(tray, seed: 1)
  for _ in 0..10 {
    pass(edit tray, 1)
    since = tray.larvae[0].travels.path.size - shaken_at
    expect since - 1 <= wake_in(tray).size <= since
  }
}
