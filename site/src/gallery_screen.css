.gallery {
  height: 100%;
  padding: clamp(1rem, 3vw, 2.5rem);
  overflow-y: auto;
  outline: none;
}

/* On a phone it's the window that scrolls, and the "aren't saved yet" line has to stick to that. */
@media (width < 46rem) {
  .gallery { overflow-y: visible }
}

ul {
  display: grid;
  grid-template-columns: repeat(auto-fill, minmax(min(100%, 22rem), 1fr));
  gap: 2rem;
  margin: 0;
  padding: 0;
  list-style: none;
}

li { margin: 0 }

canvas {
  display: block;
  width: 100%;
  height: auto;
  border: 8px solid #3d281a;
  border-radius: 8px;
  background: var(--raised);
  box-shadow: 0 0 40px color-mix(in srgb, var(--glow) 18%, transparent);
}

.caption {
  display: flex;
  align-items: center;
  margin-top: 0.5rem;

  p { flex: 1; margin: 0 }
  small { display: block }
}

.bulbs {
  display: flex;
  gap: 0.15rem;
  margin-top: 0.25rem;

  button { border-radius: 50% }
  [aria-pressed="true"] .bulb { outline: 2px solid var(--cream); outline-offset: 3px }
}

.unreadable { margin: 0 0 1.5rem }

.more { display: flex; margin: 2rem auto 0 }

.nothing {
  display: grid;
  place-content: center;
  justify-items: center;
  gap: 1rem;
  min-height: 60dvh;
  text-align: center;

  p { margin: 0 }
}
