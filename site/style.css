@import "stet/look";

@palette { color: #f0a648; gray: warm }

.room {
  display: grid;
  grid-template-columns: 1fr 22rem;
  height: 100dvh;
}

.stage canvas {
  display: block;
  width: 840px;
  aspect-ratio: 840 / 770;
}

.stage canvas {
  touch-action: none;
  cursor: grab;
}
