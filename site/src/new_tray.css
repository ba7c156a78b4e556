.stack { --gap: 0.6rem }
h2, p { margin: 0 }

.choice {
  display: grid;
  width: 100%;
  padding: 0.6rem 0.9rem;
  border: 1px solid var(--line);
  border-radius: 8px;
  font-size: 0.875rem;
  text-align: start;
}
.choice:hover { border-color: var(--sand) }
.choice strong { font: 500 1.1rem var(--font-heading); color: var(--sand) }
