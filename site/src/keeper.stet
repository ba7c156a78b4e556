// The tray that's on the page, and what its keeper does to it.
import widgets/toasts
import ./album
import ./clock
import ./life/colony { Traffic, most_doors }
import ./life/journal { Event }
import ./life/setup { Setup }
import ./life/snapshot { Snapshot }
import ./life/tray { Report, Tray, most_larvae }
import ./sand/spout { Flow, Spout }
import ./sand/vector { Vector }
import ./shelf
import ./wording

pub var tray = first_tray()

// The id of the larva whose trail is shown.
pub var followed: Int? = none

fn new_seed() -> Int { Random.below(1_000_000_000) }

fn first_tray() -> Tray {
  :tray(saved) = shelf.read() else return Setup.riverbank.make(new_seed())
  saved.restore(new_seed())
}

pub fn take_up(saved: Snapshot) { @tray = saved.restore(new_seed()) }

pub fn start_over(setup: Setup) { @tray = setup.replace(@tray, new_seed()) }

// One tick of the keeper's own time. A pause stills the animals, but sand goes on falling.
pub fn tick() {
  if clock.is_paused { return @tray.let_sand_fall() }
  for _ in 0..clock.speed.times {
    for report in @tray.tick() { take_note(report) }
  }
}

fn take_note(report: Report) {
  @tray.note(report.larva.name, :did(report.news))
  if report.news == :emerged { album.keep(report.larva) }
}

pub fn toggle_following(id: Int) {
  @followed = if @followed == id { none } else { id }
}

pub fn sweep(spout: Spout, flow: Flow, from: Vector, to: Vector) {
  @tray.sweep(spout, flow, from, to)
}

pub fn shake() { @tray.shake() }

pub fn add_larva(at: Vector) {
  if @tray.add_larva(at) is none {
    counting = if @tray.jar.is_empty() { "" } else { ", counting those in the jar" }
    toasts.show("The tray has room for only {most_larvae} larvae{counting}.")
  }
}

pub fn lift(aim: Vector) {
  if @tray.target(aim) is some(:larva(index)) {
    larva = @tray.larvae[index]
    if not larva.can_be_lifted() { return toasts.show(wording.refusal(larva)) }
    @tray.note(larva.name, :lifted(had_pit: larva.pit() is not none))
  }

  @tray.lift(aim)
}

// An ant gets no notes.
fn note_held_larva(event: Event) {
  if @tray.held_larva is some(held) { @tray.note(held.larva.name, event) }
}

pub fn set_down(at: Vector) {
  note_held_larva(:set_down)
  @tray.set_down(at)
}

pub fn put_back() {
  note_held_larva(:put_back)
  @tray.put_back()
}

pub fn put_in_jar() {
  match @tray.held() {
    some(:larva(_)) => {
      note_held_larva(:put_in_jar)
      @tray.put_in_jar()
    }
    some(:ant(_)) => toasts.show("The jar is only for larvae.")
    none => {}
  }
}

pub fn take_from_jar(id: Int) {
  @tray.take_from_jar(id)
  note_held_larva(:taken_from_jar)
}

pub fn toggle_door(near: Vector) {
  if not @tray.toggle_door(near) {
    toasts.show("There can be only {most_doors} doors. Click one to close it.")
  }
}

pub fn set_traffic(traffic: Traffic) { @tray.set_traffic(traffic) }
