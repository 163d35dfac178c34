.grounds { position: relative }

.courtyard {
  position: relative;
  overflow: hidden;
  border-radius: 10px;
  box-shadow: 0 0 0 1px #000, 0 14px 40px rgb(0 0 0 / 0.55);
}

canvas {
  display: block;
  width: 100%;
  aspect-ratio: 1028 / 874;
}

.spot {
  position: absolute;
  min-width: 0;
  min-height: 0;
  padding: 0;
  border-radius: 12%;
  background: none;
  cursor: default;
  touch-action: manipulation;
}

.sweepable { cursor: pointer }

.examined { box-shadow: inset 0 0 0 2px #d3a94f }

/* The page's own focus ring is the color of the leaves. */
.spot:focus-visible {
  outline: 3px solid #fff4dc;
  outline-offset: -3px;
  box-shadow: inset 0 0 0 5px #1c130d;
}

.spot span {
  position: absolute;
  top: 3px;
  left: 5px;
  color: rgb(255 244 220 / 0.75);
  font: 600 clamp(8px, 1vw, 11px) / 1.2 var(--font-sans);
  text-shadow: 0 0 3px #000, 0 1px 2px #000;
}

/* The mud keeps its color in either theme, so this ring has both a light and a dark line. */
@media (forced-colors: active) {
  .examined {
    box-shadow: inset 0 0 0 2px CanvasText, inset 0 0 0 4px Canvas;
    forced-color-adjust: none;
  }
}

@media (hover: hover) {
  .sweepable:hover {
    background: rgb(255 226 160 / 0.16);
    box-shadow: inset 0 0 0 2px rgb(255 236 190 / 0.85);
  }
}

@media (max-width: 40rem) {
  /* The margins hold as much of the doors' labels as the walls can't. */
  .grounds {
    --lettering: min(2.9vw, 14px);
    --door-lines: 2;
    --door-depth: calc(var(--door-lines) * var(--lettering) + 2px);
    --overhang: calc(var(--door-depth) - 3vw);

    margin-block: max(0px, var(--door-depth) + 1.4 * var(--lettering) - 7vw) var(--overhang);
    margin-inline: calc(var(--overhang) - 0.4rem);
  }

  .hard { --door-lines: 3 }

  /* At this size, a label would hide the prints. */
  .swept span { display: none }
}
