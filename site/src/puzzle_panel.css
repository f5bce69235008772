.picker {
  display: grid;
  grid-template-columns: repeat(13, 1fr);
  gap: 3px;

  button {
    display: grid;
    place-items: center;
    height: 1.7rem;
    border: 1px solid var(--edge);
    border-radius: 5px;
    color: var(--muted-foreground);
    font-size: 0.78rem;
  }

  button:hover { border-color: var(--bright-edge) }
  .helped { border-color: var(--solved); color: var(--good-text) }
  .unaided { border-color: var(--solved); background: var(--solved); color: #08200f; font-weight: 600 }
  [aria-current="true"] { border-color: var(--cream); box-shadow: 0 0 0 1px var(--cream) }
  [aria-current="true"]:not(.unaided) { color: var(--cream) }
}

hgroup p { font-size: 0.9rem; line-height: 1.3 }

.patches {
  display: grid;
  grid-template-columns: 1fr 1fr;
  gap: 1.25rem;

  h3 { margin: 0 0 0.3rem; font: 500 0.85rem var(--font-sans) }
  ul { display: grid; gap: 0.05rem; margin: 0; padding: 0; list-style: none }
}

/* There's always room for a difference, so that Release doesn't move when a try finishes. */
li {
  display: grid;
  grid-template-rows: auto 0.8rem;
  margin: 0;
  font-size: 0.85rem;
  line-height: 1.25rem;
  font-variant-numeric: tabular-nums;
  white-space: nowrap;

  b {
    flex: 0 0 1.25rem;
    margin-inline-end: 0.15rem;
    border-radius: 50%;
    background: var(--tone);
    color: white;
    font-size: 0.72rem;
    line-height: 1.25rem;
    text-align: center;
  }

  .count { display: flex; align-items: center; gap: 0.3rem }
  .gain { margin-inline-start: 1.7rem; color: var(--cream); font-size: 0.72rem; line-height: 0.7rem }

  &.darken { --tone: #5c4127 }
  &.darken.met { --tone: #14813a; color: var(--good-text) }
  &.keep_clear { --tone: #cf2424; color: var(--bad-text) }
  &.keep_clear.met { --tone: #0b76a3; color: inherit }
}

.outcome {
  display: flex;
  flex: none;
  align-items: center;
  justify-content: space-between;
  gap: 0.5rem;
  min-height: 3.1rem;
  padding: 0.25rem 0.5rem 0.25rem 0.8rem;
  border-radius: var(--radius);
  background: var(--raised);
  font-size: 0.85rem;
  line-height: 1.25;
  transition: background 0.4s;

  [role="status"] { display: flex; align-items: center; gap: 0.55rem }
  strong { color: var(--cream); font: 1.15rem var(--font-heading) }
  button { flex: none }
  &.solved { background: #17502c }
  &.solved p { font: 1.3rem var(--font-heading) }
}

.hint { min-height: 1.25em; color: var(--amber); font-size: 0.85rem; line-height: 1.25 }

/* Words that have gone keep their room, so that a slider doesn't jump as it's moved. */
.hint:empty::before { content: attr(data-words); visibility: hidden }

@media (pointer: coarse) {
  .picker { grid-template-columns: repeat(7, 1fr); gap: 6px }
  .picker button { height: 2.4rem }
}

@media (pointer: coarse) and (width >= 68rem) {
  .picker { grid-template-columns: repeat(13, 1fr); gap: 3px }
  .picker button { height: 2.1rem }
}

/* A phone has no room for two columns of differences, so each goes beside its count. */
@media (width < 26rem) {
  .patches { grid-template-columns: 1fr; gap: 0.6rem }
  .patches ul { gap: 0.2rem }
  li { display: flex; flex-wrap: wrap; align-items: center }
  li .gain { margin-inline-start: auto; padding-inline-start: 0.4rem; line-height: inherit }
}
