@import "stet/look";

@palette { color: #e6b566; gray: warm }

:root {
  --font-heading: "Iowan Old Style", "Palatino Linotype", Palatino, Georgia, "Liberation Serif", serif;
  --sand: #e8cb98;
  --gravel: #b0805e;
  --panel: #261e18;
  --line: #40342a;
  background: #1a1410;
}

body { background: radial-gradient(90rem 50rem at 15% 0, #33271d, #1a1410) no-repeat }

/* The tray is as large as the window's height allows, with the larvae listed beside it. */
.desk {
  display: grid;
  grid-template-columns: minmax(0, max(46rem, (100vh - 12.5rem) * 200 / 136)) 20rem;
  justify-content: center;
  gap: 0.75rem 1.5rem;
  padding: 0.9rem 1.25rem 3rem;
  background: none;
}

.desk > header {
  grid-column: 1 / -1;
  display: flex;
  flex-wrap: wrap;
  align-items: center;
  justify-content: space-between;
  gap: 0.5rem 1rem;
}

.desk hgroup { display: flex; flex-wrap: wrap; align-items: baseline; gap: 0 1rem }
.desk hgroup p { margin: 0; color: var(--muted-foreground); font-size: 0.9rem }
h1, h2, h3 { font-family: var(--font-heading); font-weight: 500; letter-spacing: 0; color: var(--sand) }
h1 { font-size: 1.75rem }

.bench { display: grid; gap: 0.45rem; align-content: start }

/* The ledger takes the tray's height, and scrolls within it. */
.ledger { display: flex; flex-direction: column; gap: 0.6rem; height: 0; min-height: 100% }

/* A finger can't scroll from the tray. So it leaves 3rem on each side, or else above and below. */
#tray {
  display: block;
  width: min(100%, clamp((100svh - 6rem) * 200 / 136, 100vw - 6rem, (100svh - 1rem) * 200 / 136));
  margin-inline: auto;
  aspect-ratio: 200 / 136;
  border-radius: 6px;
  box-shadow: 0 14px 40px rgb(0 0 0 / 0.55);
  cursor: crosshair;
  touch-action: none;
  user-select: none;
}

/* Chromium moves a touch that just misses the tray onto it, unless it lands on something else that
   answers to touch. Having an :active style is enough for that. */
.tray-canvas { display: grid }
.tray-canvas > * { grid-area: 1 / 1 }
.verge { margin: -0.45rem -0.6rem; -webkit-tap-highlight-color: transparent }
.verge:active { cursor: default }

/* Zooming in can make it fill the screen all the same, so two fingers can then zoom out or scroll. */
#tray.magnified { touch-action: pinch-zoom }

/* An open drawing's buttons are at the bottom right, so notices keep to the top left, and scroll. */
:root:has(dialog.plate) .toasts { --toasts-inset: 0 auto auto 0.5rem; max-height: 7.5rem !important; overflow-y: auto !important }

/* A second row of header would push the tallies out of the window, so the subtitle wraps first. */
@media (width > 62rem) {
  .desk > header > hgroup { flex: 1 1 30rem; flex-wrap: nowrap; align-items: last baseline }
  .desk > header > hgroup h1 { flex: none }
  .desk > header > hgroup p { line-height: 1 }
}

@media (max-width: 62rem) {
  .desk { grid-template-columns: minmax(0, 1fr); padding-inline: 0.6rem }
  .ledger { height: auto; min-height: 0 }
}

/* The clock has one row, and the other buttons have the next. */
@media (max-width: 36rem) {
  .desk > header > .row { --gap: 0.35rem; width: 100% }
  .desk > header > .row > button, .desk > header .segmented > button { flex: auto }
  .desk > header > .row > :is(.pause, .segmented) { flex: 1 1 45% }
}

@media (max-width: 28rem) {
  .desk > header > .row > button > svg { display: none }
}
