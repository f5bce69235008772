.unsaved { color: var(--bad-text) }

/* It stays in sight, however far down the gallery the card that was changed is. */
.of-changes {
  position: sticky;
  top: 0;
  z-index: 1;
  width: fit-content;
  margin: 0 auto 1rem;
  padding: 0.3rem 0.8rem;
  border-radius: var(--radius);
  background: var(--raised);
  pointer-events: none;
}

/* It's tucked in, since a laptop's window has little room to spare. */
p.of-solutions { margin-block: -0.2rem; font-size: 0.85rem; line-height: 1 }

.of-tries { margin: 0 0 0.4rem; font-size: 0.75rem }
