section { display: flex; flex-direction: column; gap: 0.4rem; min-height: 0 }
h2 { margin: 0; font-size: 1.2rem }
h2 small { font: 0.8rem var(--font-sans); color: var(--muted-foreground) }
p { margin: 0; font-size: 0.8rem }
ul, ol { list-style: none; margin: 0; padding: 0 }

/* Twelve rows fit beside the tray in a window that's 800 pixels high. */
.roster ul { display: grid; gap: 0.2rem; overflow-y: auto; scrollbar-width: thin; outline: none }
.roster li {
  position: relative;
  margin: 0;
  padding: 0.15rem 0.6rem 0.2rem;
  line-height: 1.15;
  border: 1px solid var(--line);
  border-radius: 8px;
  background: var(--panel);
}
.roster li:hover { border-color: #7a6449 }
.roster li:has([aria-pressed="true"]) { border-color: var(--sand); background: #382b1f }

/* The button answers for its whole row. */
.larva { display: flex; align-items: baseline; gap: 0.5rem; width: 100%; white-space: nowrap }
.larva::after { content: ""; position: absolute; inset: 0 }
.larva strong { font: 500 1rem / 1.15 var(--font-heading); color: var(--sand) }
.activity { font-size: 0.8rem; line-height: 1.3; overflow: hidden; text-overflow: ellipsis }

.meals { display: flex; gap: calc(var(--meal-size, 8px) / 2 - 1px) }
.larva .meals { margin-inline-start: auto }
.meals i { width: var(--meal-size, 8px); aspect-ratio: 1; border-radius: 50%; border: 1px solid #8a7458 }
.meals .eaten { background: var(--sand); border-color: var(--sand) }

.gauges {
  display: grid;
  grid-template-columns: auto 1fr auto 1fr;
  align-items: center;
  gap: 0.45rem;
  font-size: 0.72rem;
  color: var(--muted-foreground);
}
.gauge { height: 5px; border-radius: 3px; background: #4a3c30; overflow: hidden }
.gauge i { display: block; height: 100%; background: #c9a25e }
.gauge.high i { background: #f0734c }

.journal { flex: 1 0 7.5rem }
.journal ol { overflow-y: auto; scrollbar-width: thin }
.journal li { margin: 0; font-size: 0.8rem; line-height: 1.35rem; white-space: nowrap; overflow: hidden; text-overflow: ellipsis }
.journal time { color: var(--muted-foreground); font-variant-numeric: tabular-nums; margin-inline-end: 0.25rem }
