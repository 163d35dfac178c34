.lineup {
  display: grid;
  gap: 0.4rem;
}

label {
  display: flex;
  gap: 0.7rem;
  align-items: center;
  width: auto;
  padding: 0.45rem 0.8rem;
  border: 1px solid var(--rule);
  border-radius: 6px;
  background: var(--pale-paper);
  cursor: pointer;
}

label:has(:checked) {
  border-color: var(--primary);
  box-shadow: 0 0 0 1px var(--primary);
}

b { font: 700 1.05rem / 1.2 var(--font-heading) }
small { margin-inline-start: auto }
.doubt { color: var(--red-ink) }
