.lens {
  display: grid;
  grid-template-columns: 8.75rem 1fr;
  gap: 1rem;
  align-items: center;
  
  /* This fits the longest caption, so that the timeline below doesn't jump. */
  min-height: 10.25rem;
}

/* A hard case's captions are longer. */
.hard {
  grid-template-columns: 7.5rem 1fr;
  min-height: 11rem;
}

.glass {
  position: relative;
  isolation: isolate;
}

canvas {
  display: block;
  width: 100%;
  height: auto;
  border-radius: 50%;
  box-shadow: 0 0 0 3px #d3a94f, 0 0 0 5px #6e5220, 0 6px 14px rgb(0 0 0 / 0.45);
}

/* The handle. */
.glass::before {
  content: "";
  position: absolute;
  bottom: -6%;
  left: 2%;
  z-index: -1;
  width: 10%;
  height: 26%;
  border-radius: 5px;
  background: linear-gradient(90deg, #3a2212, #7a4a26, #3a2212);
  rotate: 45deg;
}

/* A gleam on the glass. */
.glass::after {
  content: "";
  position: absolute;
  inset: 0;
  border-radius: 50%;
  background: radial-gradient(circle at 28% 20%, rgb(255 255 255 / 0.2), transparent 40%);
  box-shadow: inset 0 0 16px rgb(0 0 0 / 0.6);
}

h2 { font-size: 1.15rem }

p {
  margin-top: 0.25rem;
  color: var(--faded-ink);
  font-size: 0.8125rem;
  line-height: 1.3;
}

.finding {
  color: inherit;
  font-size: 0.875rem;
  font-weight: 600;
}
