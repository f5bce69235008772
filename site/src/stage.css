.stage {
  container-type: size;
  display: grid;
  place-items: center;
  min-width: 0;
  background: radial-gradient(closest-side at 50% 58%, color-mix(in srgb, var(--glow) 22%, transparent) 55%, transparent);
}

canvas {
  width: min(100cqw, 100cqh * 840 / 770);
  aspect-ratio: 840 / 770;
  touch-action: none;
  user-select: none;
  cursor: grab;
}

.solved canvas { animation: flare 1.6s ease-out }

@keyframes flare {
  20% { filter: brightness(1.15) drop-shadow(0 0 36px #ffd98a) }
}

@media (prefers-reduced-motion: reduce) {
  .solved canvas { animation: none }
}

.held { cursor: grabbing }
.grip-knot { cursor: ns-resize }
.grip-mark, .grip-arrow { cursor: move }

/* On a phone the table stays in sight while the controls are scrolled under it. */
@media (width < 46rem) {
  .stage {
    position: sticky;
    top: 0;
    z-index: 1;
    width: 100%;
    max-height: var(--phone-table-height);
    aspect-ratio: 840 / 770;
    background-color: var(--room);
  }
}
