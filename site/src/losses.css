.losses {
  display: flex;
  grid-column: 1 / -1;
  gap: 0.75rem;
  align-items: center;
  margin-bottom: 0.25rem;
  padding: 0.4rem 0.5rem 0.4rem 0.85rem;
  border-inline-start: 5px solid var(--red-ink);
  border-radius: 10px;
  background: var(--paper);
  color: var(--ink);
}

/* A long list of cases scrolls, so that it can't push the courtyard off the screen. */
p {
  flex: 1;
  max-height: 25dvh;
  overflow-y: auto;
}
