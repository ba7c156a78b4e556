// The Antlion Sand Tray.
import ./stage { Stage }

view Page() {
  <main class="desk dark">
    <header><h1>"The Antlion Sand Tray"</h1></header>
    <Stage/>
  </main>
}
