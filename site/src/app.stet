// The Antlion Sand Tray.
import widgets/dialog
import widgets/toasts
import ./album { Album }
import ./clock { ClockControls }
import ./double_click
import ./guide { Guide }
import ./hand
import ./jar { Jar }
import ./keys
import ./life/larva { Larva }
import ./life/tray { Tray }
import ./new_tray { NewTray }
import ./roster { FieldNotes, Roster }
import ./sand/landscape
import ./sand/sand { Sand }
import ./saving  // Importing this starts its tasks.
import ./shake { ShakeLevel }
import ./shelf
import ./toolbar { Caption, Toolbar }
import ./tray_canvas { TrayCanvas }

// Nothing on the page adds sand or takes it away but the keeper's hand, and laying a new tray.
claim never uses Sand.pour except [hand.work, landscape.lay]
claim never uses Sand.scoop except [hand.work]

// A shake can't be undone, so there's none without a yes.
claim before Sand.shake(_) { dialog.confirm returned true }

// Only the keeper's hand lifts a larva, and only one that's held is carried.
claim never uses Larva.lift except [Tray.lift]
claim never uses Tray.lift except [hand.press]
claim never uses Larva.carry_to except [Tray.set_down]

// There's no other way to replace the saved tray. Files, such as the drawings, are kept apart from
// it, and the clock writes only under its own key.
claim never uses Storage.set except [shelf.save, Storage.set_file, clock.remember]

view Page() {
  <main class="desk dark" on.mount={double_click.guard()} on.keydown={keys.press(event)}>
    <header>
      <hgroup>
        <h1>"The Antlion Sand Tray"</h1>
        <p>"They dig, they wait, they move house. After six ants, they fly."</p>
      </hgroup>
      <div class="row"><ClockControls/><ShakeLevel/><NewTray/><Guide/></div>
    </header>
    <section class="bench" aria-label="The tray">
      <Toolbar/>
      <TrayCanvas/>
      <Jar/>
      <Caption/>
    </section>
    <aside class="ledger"><Roster/><FieldNotes/></aside>
    <Album/>
    <dialog.ConfirmDialog/>
    <toasts.ToastList/>
  </main>
}
