h2 { margin-bottom: 0.5rem; font-size: 2rem }

ol {
  display: grid;
  gap: 0.9rem;
  margin: 0.25rem 0;
  padding: 0;
  list-style: none;
}

li {
  position: relative;
  margin: 0;
  padding-inline-start: 2.6rem;
  color: var(--muted-foreground);
  counter-increment: step;

  b { display: block; color: var(--foreground); font-weight: 600 }

  &::before {
    content: counter(step);
    position: absolute;
    inset-inline-start: 0;
    width: 1.8rem;
    border: 1px solid var(--bright-edge);
    border-radius: 50%;
    color: var(--cream);
    line-height: 1.7rem;
    text-align: center;
  }
}

.ways-in {
  display: grid;
  grid-template-columns: 3fr 2fr;
  gap: 0.5rem;

  button { min-height: 2.6rem; font-weight: 600 }
}
