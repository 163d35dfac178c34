@import "stet/look";

@palette { color: #9c3b22; gray: warm }

:root {
  --font-heading: "Iowan Old Style", "Palatino Linotype", Palatino, Georgia, serif;
  --paper: #f3e9d2;
  --pale-paper: #fcf7ea;
  --ink: #2b2017;
  --faded-ink: #64533f;
  --rule: #d3c3a0;
  --red-ink: #a3261a;
}

.light {
  --secondary: #e4d5b2;
  --border: var(--rule);
}

h2, p { margin: 0 }

h2 { font: 700 1.25rem / 1.25 var(--font-heading) }

body {
  min-height: 100dvh;
  background: radial-gradient(ellipse at 35% 0, #25332b, #121713 75%);
}

dialog {
  background: var(--paper);
  color: var(--ink);
}

dialog > h2 { margin-bottom: 0.5rem }

/* On a short laptop screen, this keeps the whole notebook in view. */
@media (min-width: 56rem) and (max-height: 46rem) {
  html { font-size: 87.5% }
}
