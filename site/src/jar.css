.jar {
  position: relative;
  display: flex;
  align-items: center;
  gap: 0.5rem;
  min-height: 2.75rem;
  padding: 0.15rem 0.5rem;
  border: 1px solid #5d7479;
  border-radius: 8px 1.2rem 1.2rem 8px;
  background: linear-gradient(rgb(190 225 230 / 0.16), rgb(190 225 230 / 0.05) 45%, rgb(190 225 230 / 0.1));
}
.jar.ready { border-color: var(--sand); box-shadow: 0 0 0 1px var(--sand) }
p { margin: 0; font-size: 0.8rem; line-height: 1.25 }

/* This button answers for the whole jar, apart from its larvae. */
.lid { display: flex; flex: none; align-items: center; gap: 0.2rem; font: 500 1.05rem var(--font-heading); color: var(--sand) }
.lid::after { content: ""; position: absolute; inset: 0 }
.lid svg { width: 1.4rem; height: 1.4rem; fill: none; stroke: #a9c6cb; stroke-width: 1.6; stroke-linejoin: round }

ul { display: flex; flex-wrap: wrap; gap: 0.2rem; margin: 0; padding: 0; list-style: none }
li { margin: 0 }
li button {
  --meal-size: 6px;
  position: relative;
  display: grid;
  justify-items: center;
  gap: 0.15rem;
  padding: 0.2rem 0.35rem 0.3rem;
  border: 1px solid var(--line);
  border-radius: 6px;
  background: var(--panel);
  white-space: nowrap;
}
li button:hover { border-color: var(--sand) }
strong { font: 500 0.9rem / 1.1 var(--font-heading); color: var(--sand) }
