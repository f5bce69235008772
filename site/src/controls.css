.swing-buttons {
  display: grid;
  grid-template-columns: 2fr 1fr;
  gap: 0.5rem;

  button { min-height: 2.6rem; font-weight: 600 }
}

.knot {
  display: grid;
  grid-template-columns: auto 1fr;
  gap: 0.35rem;

  output { text-align: end }
  input, .segmented { grid-column: 1 / -1; width: 100% }
  button { flex: 1; padding-inline: 0 }
}

.sliders {
  display: grid;
  grid-template-columns: 1fr 1fr;
  gap: 0.5rem 1.25rem;

  label { grid-template-columns: 1fr auto; gap: 0.2rem }
  input { grid-column: 1 / -1; width: 100% }
}

label, output { font-size: 0.85rem }
output, .number { color: var(--muted-foreground); font-weight: 400 }

.tally {
  margin-top: auto;

  .bar { display: flex; height: 6px; border-radius: 3px; overflow: hidden }
  .bar span { background: var(--place) }

  :is(.bar, dl) > :nth-child(1) { --place: var(--sand) }
  :is(.bar, dl) > :nth-child(2) { --place: var(--cream) }
  :is(.bar, dl) > :nth-child(3) { --place: #7d8694 }

  dl { display: grid; grid-template-columns: repeat(3, 1fr); gap: 0; margin: 0.5rem 0 0 }
  dl div { display: block }
  dt { color: var(--muted-foreground); font-size: 0.78rem; font-weight: 400 }
  dt::before { content: "● "; color: var(--place) }
  dd { margin: 0; font-variant-numeric: tabular-nums }
}
