.toolbar, .tools { display: flex; flex-wrap: wrap; align-items: center; gap: 0.35rem }
.toolbar { justify-content: space-between }
.tools button { background: var(--panel); border-color: var(--line); padding-inline: 0.45rem; gap: 0.35rem }
.tools button[aria-pressed="true"] { background: var(--sand); border-color: var(--sand); color: #2a1a0b }

/* Both groups are one width, so that the tray doesn't jump when the tool changes. */
.segmented { width: 14rem }
.segmented button { flex: 1; padding-inline: 0.3rem }
.segmented > span { align-self: center; padding-inline: 0.5rem; font-size: 0.8rem; color: var(--muted-foreground) }

.tweezers { width: 1rem; height: 1rem; fill: none; stroke: currentColor; stroke-width: 2; stroke-linecap: round; stroke-linejoin: round }
.swatch { width: 1rem; height: 1rem; border-radius: 50%; box-shadow: 0 0 0 1px rgb(0 0 0 / 0.5) }
.swatch.fine { background: #f6e2b8 }
.swatch.coarse { background: radial-gradient(#6e4528 35%, var(--gravel) 45%) 0 0 / 4px 4px }

.caption { display: grid; gap: 0.15rem; font-size: 0.875rem }
.hint { margin: 0 }
.tallies { display: flex; flex-wrap: wrap; gap: 0 1.25rem; margin: 0; font-size: 0.8rem }
.tallies div { display: flex; gap: 0.4rem }
.tallies dt { color: var(--muted-foreground); font-weight: 400 }
.tallies dd { margin: 0; font-variant-numeric: tabular-nums }

@media (max-width: 42rem) {
  .tools { width: 100% }
  .tools button { flex: auto; padding-inline: 0.3rem; font-size: 0.8rem }
  .segmented { width: 100% }
}
