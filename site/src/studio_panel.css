.lamps, .tools {
  display: flex;
  flex: none;
  width: 100%;

  button { flex: 1; padding-inline: 0 }
}

.tools { gap: 0.35rem }
.tools button { gap: 0.3rem; font-size: 0.85rem }
