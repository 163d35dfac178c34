nav {
  display: grid;
  grid-template-columns: repeat(3, 1fr);
  gap: 0.5rem;
  margin-top: 1rem;
}

a {
  display: grid;
  place-content: center;
  min-height: 3.9rem;
  border: 1px solid var(--rule);
  border-radius: 6px;
  background: var(--pale-paper);
  color: inherit;
  text-align: center;
  text-decoration: none;
}

a:hover { border-color: var(--primary) }
.current { box-shadow: 0 0 0 2px var(--primary) }
b { font: 700 1.05rem / 1.2 var(--font-heading) }
.stars { color: #a56c05 }

@media (forced-colors: active) {
  .current { border-width: 4px }
}
