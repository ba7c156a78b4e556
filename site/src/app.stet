// The Antlion Sand Tray.
import widgets/toasts
import ./album { Album }
import ./clock { ClockControls }
import ./new_tray { NewTray }
import ./roster { Journal, Roster }
import ./stage { Stage }
import ./toolbar { Caption, Toolbar }

view Page() {
  <main class="desk dark">
    <header>
      <hgroup>
        <h1>"The Antlion Sand Tray"</h1>
        <p>"They dig, they wait, they move house. Feed one six ants, and it flies."</p>
      </hgroup>
      <div class="row"><ClockControls/><NewTray/></div>
    </header>
    <section class="bench" aria-label="The tray">
      <Toolbar/>
      <Stage/>
      <Caption/>
    </section>
    <aside class="ledger"><Roster/><Journal/></aside>
    <Album/>
    <toasts.ToastList/>
  </main>
}
