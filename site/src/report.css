section {
  display: grid;
  gap: 0.35rem;
}

ul, ol {
  display: grid;
  gap: 2px;
  margin: 0;
  padding: 0;
  list-style: none;
}

li { margin: 0 }

.verdict h2 {
  outline: none;
  font-size: 1.75rem;
}

.verdict li {
  display: flex;
  gap: 0.5rem;
  align-items: center;
  color: var(--faded-ink);
}

.star {
  display: flex;
  font-size: 1.25rem;
}

.verdict .earned { color: inherit }

.earned :global(svg) {
  color: #8a5c0a;
  fill: #f0b429;
}

.truth {
  padding-top: 0.6rem;
  border-top: 1px solid var(--rule);
}

.truth li {
  display: grid;
  grid-template-columns: 0.6rem 1.25rem 1fr;
  gap: 0.5rem;
  align-items: center;
  min-height: 3.1rem;
  padding: 0.15rem 0.4rem;
  border-radius: 6px;
  counter-increment: happening;
  line-height: 1.2;
}

.truth li::before {
  content: counter(happening);
  font-family: var(--font-heading);
}

.truth b { font: 700 1rem / 1.2 var(--font-heading) }

.truth small {
  display: block;
  color: var(--faded-ink);
  font-size: 0.75rem;
  line-height: 1.2;
}

em {
  margin-inline-start: 0.3rem;
  color: var(--red-ink);
  font-size: 0.75rem;
}

.answer {
  background: var(--pale-paper);
  box-shadow: inset 0 0 0 1px #c79a3a;
}

.truth [aria-current] { background: #f8d98a }

.hard li { min-height: 0 }

@media (forced-colors: active) {
  .answer { outline: 1px solid }
  .truth [aria-current] { outline: 3px dashed }
  .truth li { outline-offset: -2px }
}
