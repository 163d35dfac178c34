.lesson {
  display: grid;
  grid-template-columns: 5rem 1fr;
  gap: 0.9rem;
  align-items: center;
  margin-block: 0.8rem;
}

canvas {
  width: 100%;
  height: auto;
  border-radius: 50%;
  box-shadow: 0 0 0 2px #d3a94f;
}

h3 {
  margin: 1rem 0 0.25rem;
  font: 700 1.1rem / 1.25 var(--font-heading);
}

h2 { outline: none }
