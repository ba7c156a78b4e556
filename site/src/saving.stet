// Keeps the page's tray and the saved one in step, and tells the keeper when they can't be.
import storage
import widgets/toasts
import ./album
import ./keeper
import ./life/pace { ticks_per_second }
import ./life/snapshot { Snapshot }
import ./shelf

const most_ticks_lost_quietly = 5 * ticks_per_second

// How far this tab's tray had got when it was last read or saved.
var last_saved = keeper.tray.progress()
var is_save_refused = false

fn take_up_if_further(saved: Snapshot) {
  if not saved.progress().is_beyond(keeper.tray.progress()) { return }
  keeper.take_up(saved)
  @last_saved = keeper.tray.progress()
  @is_save_refused = false
}

task recover_from_crash {
  if await shelf.read_spare() is some(spare) { take_up_if_further(spare) }
}

fn catch_up() {
  :tray(saved) = shelf.read() else return
  reached = copy keeper.tray.ticks
  take_up_if_further(saved)
  if reached - keeper.tray.ticks > most_ticks_lost_quietly { tell_of_replacement() }
}

action tell_of_replacement() {
  skip if running

  notice = "This tray was replaced by the one in another window."
  _ = await toasts.show_with_button(notice, "OK", kind: :warning, duration: 0s)
}

live other_tabs = storage.watch(shelf.storage_key, on.outside_change: catch_up())

// A tab that was frozen has heard nothing from the others.
task catch_up_on_return {
  loop {
    await Window.wait_for(["visibilitychange"])
    catch_up()
  }
}

// A drawing that's waiting for the album is lost if the page is left. So until it's in, only a
// change is worth saving, and its larva stays in the saved tray to fly again.
fn is_worth_saving() -> Bool {
  has_changed = keeper.tray.edits != @last_saved.edits
  has_run = keeper.tray.ticks != @last_saved.ticks
  has_changed or (has_run and not album.is_waiting)
}

fn save() {
  if not is_worth_saving() { return }
  @is_save_refused = not shelf.save(Snapshot.of_tray(keeper.tray))
  if not @is_save_refused { @last_saved = keeper.tray.progress() }
}

// The tab may be hidden, so the warning stays until it's been read, or is no longer true.
task warn_of_refusal {
  run while @is_save_refused

  warning = "This browser won't save the tray, so it will be lost when you leave."
  _ = await toasts.show_with_button(warning, "OK", kind: :warning, duration: 0s)
}

task tell_of_unreadable_tray {
  run while shelf.has_found_unreadable

  notice = "The saved tray couldn't be read, so this one has taken its place."
  toasts.show(notice, kind: :warning, duration: 0s)
}

task save_on_leaving {
  loop {
    await Window.wait_for(["visibilitychange", "pagehide"])
    save()
  }
}

// Another window has to have a change before the keeper goes on from there.
task save_after_edits {
  restart on keeper.tray.edits

  await sleep(1s)
  save()
}

// This is in case the browser crashes, or refused the last save.
task save_now_and_then {
  loop {
    await sleep(30s)
    save()
  }
}
