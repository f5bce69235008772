.tries {
  padding: 0 1.5rem 1.25rem;

  h3 { margin: 0 0 0.4rem; font: 500 0.85rem var(--font-sans) }
  p { margin: 0; font-size: 0.85rem }
  ol { display: grid; gap: 0.25rem; margin: 0; padding: 0; list-style: none }
  li { margin: 0 }
}

button {
  display: grid;
  grid-template-columns: 2.7rem 1fr;
  align-items: center;
  gap: 0.4rem;
  width: 100%;
  min-height: 2.6rem;
  padding: 0.25rem 0.4rem;
  border: 1px solid var(--edge);
  border-radius: 5px;
  font-variant-numeric: tabular-nums;
  text-align: start;
}

.best button { border-color: var(--sand); background: #2b2015 }
li button:hover { border-color: var(--bright-edge) }
li button[aria-current="true"] { border-color: var(--cream) }

.score {
  display: grid;
  text-align: center;
  line-height: 1.15;

  strong { color: var(--cream); font-size: 0.95rem; font-weight: 600 }
  small { color: var(--amber); font-size: 0.72rem; font-weight: 600 }
}

.aim {
  display: flex;
  flex-wrap: wrap;
  column-gap: 0.7rem;
  color: var(--muted-foreground);
  font-size: 0.75rem;
  line-height: 1.25;
  white-space: nowrap;
}

@media (width < 46rem) {
  .tries { padding-inline: 1rem }
}

/* A wide window has room for the whole list in a column of its own, beside the glass. */
@media (width >= 68rem) {
  .tries { order: -1; width: 11.5rem; padding: 0.9rem 0.2rem 0.6rem 0.9rem; overflow-y: auto }
  .aim { flex-direction: column }
}
