/* A door is 9.73cqw from the next, and a wall is 3.5cqw deep. */
.doors {
  position: absolute;
  inset: 0;
  container-type: inline-size;
  pointer-events: none;
  transition: filter 0.7s;
}

.dim { filter: brightness(0.7) }

.sign, .door {
  position: absolute;
  font-family: var(--font-heading);
  font-weight: 700;
  line-height: 1;
  white-space: nowrap;
  translate: -50% -50%;
}

.sign {
  padding: 0.45cqw 1.2cqw;
  background: rgb(20 14 10 / 0.82);
  color: #f7eedb;
  font-size: 1.85cqw;
}

.on-glass {
  top: 2.14cqw;
  left: 50%;
}

/* This takes the place of a door, and may have one on either side. */
.on-roof {
  display: flex;
  justify-content: center;
  max-width: 9.3cqw;
}

.door {
  display: flex;
  flex-wrap: wrap;
  gap: 0 0.25em;
  place-content: center;
  width: 9.3cqw;
  min-height: 2.5cqw;
  border: 1px solid #1c130d;
  border-radius: 1.25cqw;
  color: #1c130d;
  font-size: 1.56cqw;
}

b { font-weight: inherit }

i {
  flex-basis: 100%;
  font-weight: 400;
  text-align: center;
}

.kitchen { rotate: -90deg }
.stables { rotate: 90deg }

/* On a phone each word has a line, and the label grows outward, so that it hides no print. */
@media (max-width: 40rem) {
  .door, .on-roof {
    flex-flow: column;
    align-items: center;
    width: 9.6cqw;
    max-width: none;
    font: 500 var(--lettering) / 1 var(--font-sans);
    letter-spacing: -0.03em;
    transform: translateY(calc(1.75cqw - 50%));
  }

  .house { transform: translateY(calc(50% - 1.75cqw)) }

  b {
    font-weight: 700;
    scale: 0.85 1;
  }

  i {
    flex-basis: auto;
    font-style: normal;
    font-weight: inherit;
  }

  .returning { scale: 0.76 1 }

  span { order: 1 }

  .on-roof { padding: 2px 0 }
  .on-roof b { scale: 0.8 1 }

  .on-glass {
    top: calc(8cqw - var(--door-depth) - 0.7em);
    font-size: var(--lettering);
  }
}
