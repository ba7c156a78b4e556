// The tray that's on the page, and what its keeper does to it.
import storage
import widgets/toasts
import ./album
import ./clock
import ./life/colony { Traffic, most_doors }
import ./life/pace { ticks_per_second }
import ./life/setup { Setup }
import ./life/snapshot { Snapshot }
import ./life/tray { Report, Tray, most_larvae }
import ./sand/spout { Flow, Spout }
import ./sand/vector { Vector }
import ./shelf
import ./wording

const most_ticks_lost_quietly = 5 * ticks_per_second

pub var tray: Tray = (saved_tray() else Setup.riverbank.make(new_seed()))

// The id of the larva whose trail is shown.
pub var followed: Int? = none

// How far this tab's tray had got when it was last read or saved.
var saved_progress = @tray.progress()
var is_save_refused = false

fn new_seed() -> Int { Random.below(1_000_000_000) }

fn saved_tray() -> Tray? {
  :tray(snapshot) = shelf.read() else return none
  snapshot.restore(new_seed())
}

fn take_up_if_further(saved: Snapshot) {
  if saved.progress() <= @tray.progress() { return }
  @tray = saved.restore(new_seed())
  @saved_progress = @tray.progress()
  @is_save_refused = false
}

task recover_from_crash {
  if await shelf.read_spare() is some(spare) { take_up_if_further(spare) }
}

fn catch_up() {
  :tray(saved) = shelf.read() else return
  reached = copy @tray.ticks
  take_up_if_further(saved)
  if reached - @tray.ticks > most_ticks_lost_quietly { tell_of_replacement() }
}

action tell_of_replacement() {
  skip if running

  notice = "This tray was replaced by the one in another window."
  _ = await toasts.show_with_button(notice, "OK", kind: :warning, duration: 0s)
}

live other_tabs = storage.watch(shelf.storage_key, on.outside_change: catch_up())

// A tab that was frozen has heard nothing from the others.
task catch_up_on_return {
  loop {
    await Window.wait_for(["visibilitychange"])
    catch_up()
  }
}

fn save() {
  if @tray.progress() == @saved_progress { return }

  // If the page is left now, a waiting drawing is lost. So its larva stays in the saved tray, to
  // fly again, unless there's a change of the keeper's to save.
  if album.is_waiting and @tray.edits == @saved_progress.0 { return }
  @is_save_refused = not shelf.save(Snapshot.of_tray(@tray))
  if not @is_save_refused { @saved_progress = @tray.progress() }
}

// The tab may be hidden, so the warning stays until it's been read, or is no longer true.
task warn_of_refusal {
  run while @is_save_refused

  warning = "This browser won't save the tray, so it will be lost when you leave."
  _ = await toasts.show_with_button(warning, "OK", kind: :warning, duration: 0s)
}

task tell_of_unreadable_tray {
  run while shelf.has_found_unreadable

  notice = "The saved tray couldn't be read, so this one has taken its place."
  toasts.show(notice, kind: :warning, duration: 0s)
}

task save_on_leaving {
  loop {
    await Window.wait_for(["visibilitychange", "pagehide"])
    save()
  }
}

// Another window has to have a change before the keeper goes on from there.
task save_after_edits {
  restart on @tray.edits

  await sleep(1s)
  save()
}

// This is in case the browser crashes, or refused the last save.
task save_now_and_then {
  loop {
    await sleep(30s)
    save()
  }
}

pub fn start_over(setup: Setup) { @tray = setup.replace(@tray, new_seed()) }

// One tick of the keeper's own time. A pause stills the animals, but sand goes on falling.
pub fn tick() {
  if clock.is_paused { return @tray.let_sand_fall() }
  for _ in 0..clock.speed.times {
    for report in @tray.tick() { take_note(report) }
  }
}

fn write_note(text: Str) { @tray.journal.write(@tray.ticks, text) }

fn take_note(report: Report) {
  write_note(wording.headline(report.larva.name, report.news))
  if report.news == :emerged { album.keep(report.larva) }
}

pub fn toggle_following(id: Int) {
  @followed = if @followed == id { none } else { id }
}

pub fn sweep(spout: Spout, flow: Flow, from: Vector, to: Vector) {
  @tray.sweep(spout, flow, from, to)
}

pub fn shake() { @tray.shake() }

pub fn add_larva(at: Vector) {
  if @tray.add_larva(at) is none {
    counting = if @tray.jar.is_empty() { "" } else { ", counting those in the jar" }
    toasts.show("The tray has room for only {most_larvae} larvae{counting}.")
  }
}

pub fn lift(aim: Vector) {
  if @tray.target(aim) is some(:larva(index)) {
    larva = @tray.larvae[index]
    if not larva.can_be_lifted() { return toasts.show(wording.refusal(larva)) }
    write_note(wording.lifting(larva))
  }

  @tray.lift(aim)
}

pub fn set_down(at: Vector) {
  if @tray.held is some(held) { write_note("{held.larva.name} was set down.") }
  @tray.set_down(at)
}

pub fn put_back() {
  if @tray.held is some(held) { write_note("{held.larva.name} was put back.") }
  @tray.put_back()
}

pub fn put_in_jar() {
  if not @tray.is_holding() { return }
  held = @tray.held else return toasts.show("The jar is only for larvae.")
  write_note("{held.larva.name} was put in the jar.")
  @tray.put_in_jar()
}

pub fn take_from_jar(id: Int) {
  @tray.take_from_jar(id)
  if @tray.held is some(held) { write_note("{held.larva.name} was taken out of the jar.") }
}

pub fn toggle_door(near: Vector) {
  if not @tray.toggle_door(near) {
    toasts.show("There can be only {most_doors} doors. Click one to close it.")
  }
}

pub fn set_traffic(traffic: Traffic) { @tray.set_traffic(traffic) }
