.stack { --gap: 0.6rem }
h2, p { margin: 0 }
h2 { font-size: 1.5rem }

.choice {
  display: grid;
  justify-content: start;
  gap: 0.1rem;
  width: 100%;
  padding: 0.6rem 0.9rem;
  border: 1px solid var(--line);
  border-radius: 8px;
  font-size: 0.875rem;
  text-align: start;
}
.choice:hover { border-color: var(--sand) }
.choice strong { font: 500 1.1rem var(--font-heading); color: var(--sand) }
