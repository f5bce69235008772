.lamps, .tools {
  display: flex;
  flex: none;
  width: 100%;

  button { flex: 1; padding-inline: 0 }
}

.tools { gap: 0.35rem }
.tools button { gap: 0.3rem; font-size: 0.85rem }

.bulb {
  width: 0.65rem;
  height: 0.65rem;
  border-radius: 50%;
  background: var(--glow);
  box-shadow: 0 0 6px var(--glow);
}
