.leaf {
  /* This is how far it is from a spine to the letters, and to the edge of a loose page. */
  --reach: calc(var(--side) - var(--spine));
  --loose: calc(var(--reach) - var(--cell) * 0.55);
  position: absolute;
  top: calc(var(--head) + var(--row) * var(--cell));
  left: calc(50% - var(--half) + var(--spine));
  width: calc(2 * (var(--half) - var(--spine)));
  height: var(--cell);
  color: var(--ink);
}

/* This is the paper. It slides into a spine while the letters stay in their columns. */
.leaf::before {
  content: "";
  position: absolute;
  inset: 0.035em var(--loose);
  border-radius: 0.04em;
  background: var(--leaf, var(--paper));
  box-shadow: 0 0.04em 0.07em #0007;
}

.folio {
  position: absolute;
  left: var(--loose);
  width: calc(var(--cell) * 0.55);
  color: var(--faint-ink);
  font: italic max(0.27em, 11px) / var(--cell) var(--font-heading);
  text-align: center;
}

.letters {
  position: absolute;
  left: var(--reach);
  display: flex;
}

.cell {
  position: relative;
  display: grid;
  place-items: center;
  width: var(--cell);
  height: var(--cell);
  font: 700 calc(var(--cell) * 0.6) / 1 var(--font-heading);
}
