.album { grid-column: 1 / -1; display: grid; gap: 0.75rem; justify-items: start }
h2 { margin: 0; font-size: 1.4rem }
p { margin: 0 }
canvas { display: block; aspect-ratio: 4 / 3; width: 100%; border-radius: 3px }

ul {
  display: grid;
  grid-template-columns: repeat(auto-fill, minmax(16rem, 1fr));
  gap: 1.1rem;
  width: 100%;
  margin: 0;
  padding: 0;
  list-style: none;
  outline: none;
}
ul li { margin: 0 }
ul button { display: block; width: 100%; box-shadow: 0 6px 18px rgb(0 0 0 / 0.5); transition: rotate 0.2s }
ul button:hover { rotate: -1deg }

.plate {
  display: grid;
  grid-template-columns: minmax(0, 1fr) 15rem;
  column-gap: 1.25rem;
  width: min(94vw, 110vh + 18rem);
  max-width: none;
  padding: 1rem;
}
.story { display: flex; flex-direction: column; gap: 0.7rem; height: 0; min-height: 100%; font-size: 0.875rem }
.story ol {
  flex: 1;
  display: grid;
  grid-template-columns: auto minmax(0, 1fr);
  align-content: start;
  gap: 0.25rem 0.4rem;
  margin: 0;
  padding: 0;
  list-style: none;
  overflow-y: auto;
}
.story li { display: grid; grid-column: 1 / -1; grid-template-columns: subgrid; margin: 0 }
.numbers { text-align: end; white-space: nowrap; color: var(--muted-foreground) }

@media (max-width: 50rem) {
  .plate { grid-template-columns: minmax(0, 1fr) }
  .story { height: auto; min-height: 0; margin-top: 1rem }
}
