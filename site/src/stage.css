.stage {
  container-type: size;
  display: grid;
  place-items: center;
  min-width: 0;
  background: radial-gradient(closest-side at 50% 58%, color-mix(in srgb, var(--glow) 22%, transparent) 55%, transparent);
}

canvas {
  width: min(100cqw, 100cqh * 840 / 770);
  aspect-ratio: 840 / 770;
  touch-action: none;
  user-select: none;
  cursor: grab;
}

.held { cursor: grabbing }
.grip-knot { cursor: ns-resize }
.grip-mark, .grip-arrow { cursor: move }

@media (width < 46rem) {
  .stage { aspect-ratio: 840 / 770 }
}
