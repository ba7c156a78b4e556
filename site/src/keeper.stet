// The tray that's on the page, and what its keeper does to it.
import widgets/toasts
import ./clock
import ./life/colony { Traffic, most_doors }
import ./life/setup
import ./life/tray { Tray, most_larvae }
import ./sand/spout { Flow, Spout }
import ./sand/vector { Vector }

pub var tray: Tray = setup.riverbank(Random.below(1_000_000_000))

// One tick of the keeper's own time. A pause stills the animals, but sand goes on falling.
pub fn tick() {
  if clock.is_paused { return @tray.sand.advance() }
  for _ in 0..clock.speed.times { @tray.tick() }
}

pub fn sweep(spout: Spout, flow: Flow, from: Vector, to: Vector) {
  spout.sweep(flow, from, to, edit @tray.sand)
}

pub fn add_larva(at: Vector) {
  if @tray.add_larva(at) is none {
    toasts.show("The tray has room for only {most_larvae} larvae.")
  }
}

pub fn toggle_door(near: Vector) {
  if not @tray.colony.toggle_door(near) {
    toasts.show("There can be only {most_doors} doors. Click one to close it.")
  }
}

pub fn set_traffic(traffic: Traffic) { @tray.colony.traffic = traffic }
