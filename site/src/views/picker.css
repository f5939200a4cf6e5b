p {
  min-height: 2lh;
}

.keypad {
  display: grid;
  grid-template-columns: repeat(6, 1fr);
  gap: 0.5rem;
  margin-block: 0.5rem 1rem;
}

.keypad > .key {
  position: relative;
  display: grid;
  place-items: center;
  aspect-ratio: 1;
  padding: 0;
  border-radius: 50%;
  background: #fffdf6;
  box-shadow: 0 1px 3px #0005;
  font: 700 1.05rem var(--font-heading);
  cursor: pointer;
}

.keypad > .key:hover {
  scale: 1.06;
}

.keypad > .key[aria-current="true"] {
  box-shadow: 0 0 0 2px var(--paper), 0 0 0 4px var(--ink);
}

.keypad > .begun {
  background: linear-gradient(#fffdf6 50%, #bfdccb 0);
}

.keypad > :is(.solved, .unaided) {
  background: var(--pen);
  color: #fff;
}

.key :global(svg) {
  position: absolute;
  top: -0.15rem;
  right: -0.15rem;
  width: 1.3rem;
  height: 1.3rem;
  fill: var(--gold);
  stroke: var(--ink);
  stroke-width: 1;
}

.legend {
  min-height: 0;
  color: var(--faint-ink);
}

/* A begun puzzle is partly filled in, and a solved one wholly. */
@media (forced-colors: active) {
  .keypad > .key {
    forced-color-adjust: none;
    border: 1px solid CanvasText;
    background: Canvas;
    box-shadow: none;
    color: CanvasText;
  }

  .keypad > .key[aria-current="true"] {
    box-shadow: 0 0 0 2px Canvas, 0 0 0 5px Highlight;
  }

  .keypad > .begun {
    background: linear-gradient(Canvas 72%, CanvasText 0);
  }

  .keypad > :is(.solved, .unaided) {
    background: CanvasText;
    color: Canvas;
  }
}
