.timetable {
  display: grid;
  gap: 0.45rem;
  padding-top: 0.6rem;
  border-top: 1px solid var(--rule);
}

h2 {
  display: flex;
  flex-wrap: wrap;
  column-gap: 0.5rem;
  align-items: baseline;
  justify-content: space-between;
}

small {
  color: var(--faded-ink);
  font: 400 0.75rem / 1.2 var(--font-sans);
  letter-spacing: 0;
}

.count {
  color: #276428;
  font-weight: 700;
}

.timetable :global(ul) { gap: 4px }

.timetable :global(li) {
  /* This anchors the tick. A row's `position` belongs to the list, which sets it to lift one. */
  contain: layout;
  gap: 0.15rem;
  padding: 3px 0.5rem 3px 0.15rem;
  border: 1px solid var(--rule);
  border-radius: 6px;
  background: var(--pale-paper);
}

.timetable :global(li:has(.shower)) {
  border-color: #26364d;
  background: #2f425e;
  color: #e4eefb;
}

.timetable :global(li button) { color: inherit }

.entry {
  display: flex;
  flex: 1;
  gap: 0.55rem;
  align-items: center;
}

b { font: 700 1rem / 1.2 var(--font-heading) }

.who {
  display: grid;
  align-content: center;
  min-height: 2.5rem;
  white-space: nowrap;
}

.leaver {
  color: #276428;
  font-weight: 700;
}

.notes {
  display: flex;
  flex: 1;
  flex-wrap: wrap;
  gap: 2px;
  justify-content: end;
}

.note {
  padding: 0 0.35rem;
  border-radius: 4px;
  background: #e9dcbd;
  font-size: 0.72rem;
  line-height: 1.15rem;
  white-space: nowrap;
}

.rain { background: #d5e3f2 }

.clash {
  background: var(--red-ink);
  color: #fff;
}

/* It sits on the row's edge, so that nothing has to make room as it comes and goes. */
.tick {
  position: absolute;
  top: 50%;
  left: 0;
  display: flex;
  padding: 0.15rem;
  border-radius: 50%;
  background: #2e7d32;
  color: #fff;
  pointer-events: none;
  translate: -50% -50%;
}

.tick :global(svg) {
  width: 0.8rem;
  height: 0.8rem;
  stroke-width: 4;
}

.objection {
  min-height: 2.6em;
  color: var(--faded-ink);
  font-size: 0.84rem;
  line-height: 1.3;
}

.clashing { color: var(--red-ink) }

/* Nine rows have to fit where seven did. */
.hard :global(ul) { gap: 2px }
.hard :global(li) { padding-block: 1px }
.hard .who { min-height: 0 }
.hard b { font-size: 0.94rem }
.hard :global(.shoe) { height: 1.9rem }

/* On a phone, a long note goes under a long name. */
.hard .entry {
  flex-wrap: wrap;
  row-gap: 2px;
}

@media (forced-colors: active) {
  /* Neither of these takes up room, so a row keeps its size as it's carried. */
  .clash {
    outline: 2px solid;
    outline-offset: -1px;
    text-decoration: underline;
  }

  .notes { gap: 4px }

  /* The browser leaves a handle's colors alone, or its dots would go with the backgrounds. */
  .timetable :global(li button) {
    outline-color: Highlight;
    background-image: radial-gradient(circle, CanvasText 1.5px, transparent 2px);
  }
}
