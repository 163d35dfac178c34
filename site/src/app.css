main {
  /* The courtyard is as large as the window's height allows. */
  --yard-width: max(34rem, (100dvh - 7rem) * 1028 / 874);

  display: grid;
  grid-template-columns: minmax(0, var(--yard-width)) 25.5rem;
  gap: 0.25rem 1.25rem;
  align-items: start;
  justify-content: center;
  padding: 0.75rem 1rem 0.5rem;
  background: none;
}

header {
  display: flex;
  grid-column: 1 / -1;
  flex-wrap: wrap;
  gap: 0.25rem;
  align-items: center;
}

h1 {
  margin: 0 auto 0 0;
  outline: none;
  color: #f6e7c8;
  font-size: clamp(1.3rem, 2.4vw, 1.8rem);
  font-style: italic;
}

.scene {
  display: grid;
  grid-template-columns: minmax(0, 1fr);
  gap: 0.4rem;
}

.notebook {
  position: relative;
  display: grid;
  gap: 0.6rem;
  padding: 0.85rem 1.1rem 1rem;
  border-radius: 10px;
  background: var(--paper);
  box-shadow: inset 0 0 50px rgb(150 110 50 / 0.22), 0 14px 40px rgb(0 0 0 / 0.5);
  color: var(--ink);
}

footer {
  display: grid;
  grid-auto-columns: 1fr;
  grid-auto-flow: column;
  gap: 0.5rem;
}

.sweeps {
  display: flex;
  gap: 2px;
  align-items: center;
  flex-wrap: wrap;
}

/* On a narrow phone the leaves shrink, so that they stay on one line. */
.tally {
  display: flex;
  gap: 2px;
  align-items: center;
  max-width: 100%;
  margin-inline-end: auto;
}

.caption {
  color: #e6d8bb;
  font: 1.02rem / 1.35 var(--font-heading);
}

.sweeps [role="status"] {
  flex: none;
  min-width: 6.8rem;
  font-weight: 700;
}

.pip {
  display: flex;
  min-width: 0;
  color: #e9a13b;
  transition: opacity 0.5s, rotate 0.5s;
}

.pip :global(svg) { max-width: 100% }

.spent {
  opacity: 0.2;
  rotate: 70deg;
}

@media (max-width: 56rem) {
  main {
    grid-template-columns: minmax(0, 44rem);
    gap: 0.6rem;
    padding: 0.6rem 0.4rem 1.5rem;
  }
}
