.leaf {
  /* This is how far it is from a spine to the letters, and to the edge of a loose page. */
  --reach: calc(var(--side) - var(--spine));
  --loose: calc(var(--reach) - var(--cell) * 0.55);
  position: absolute;
  top: calc(var(--head) + var(--row) * var(--cell));
  left: calc(50% - var(--half) + var(--spine));
  width: calc(2 * (var(--half) - var(--spine)));
  height: var(--cell);
  color: var(--ink);
  transition: filter 0.25s;
}

.leaf, .smudge, .binding {
  scroll-margin-top: var(--notices);
}

.leaf.faded {
  filter: brightness(0.64) saturate(1.6);
}

/* This is the paper. It slides into a spine while the letters stay in their columns. */
.leaf::before {
  content: "";
  position: absolute;
  inset: 0.035em var(--loose);
  border-radius: 0.04em;
  background: var(--leaf, var(--paper));
  box-shadow: 0 0.04em 0.07em #0007;
  transition: inset 0.28s cubic-bezier(0.3, 0.8, 0.3, 1), background-color 0.28s;
}

.leaf.red::before {
  left: 0;
  border-radius: 0 0.16em 0.16em 0;
  background-image: linear-gradient(to right, #0005, transparent 0.5em);
}

.leaf.blue::before {
  right: 0;
  border-radius: 0.16em 0 0 0.16em;
  background-image: linear-gradient(to left, #0005, transparent 0.5em);
}

.binding {
  position: absolute;
  display: flex;
  align-items: center;
  width: var(--loose);
  height: 100%;
  min-height: 0;
  padding: 0 0.5em;
  border-radius: 0.2em;
  color: #fff9;
  font-size: 0.45em;
  cursor: pointer;
}

.binding :global(svg) {
  flex: none;
  width: 1em;
  height: 1em;
}

.to-red {
  left: 0;
  justify-content: end;
}

.to-blue {
  right: 0;
  justify-content: start;
}

/* A filed page is stitched to its spine, and has no more need of the arrow. */
.binding[aria-pressed="true"] {
  --stitches: repeating-linear-gradient(transparent 0 8%, var(--cloth) 0 25%, transparent 0 33.3%);
  background: var(--stitches) left 0.6em center / 2px 86% no-repeat;
  color: transparent;
}

.to-blue[aria-pressed="true"] {
  background-position: right 0.6em center;
}

:is(.red, .blue) > .binding[aria-pressed="false"] {
  color: #fff4;
}

@media (hover: hover) {
  .leaf > .binding[aria-pressed="false"]:hover {
    background: #fff2;
    color: #fff;
  }
}

.folio {
  position: absolute;
  left: var(--loose);
  width: calc(var(--cell) * 0.55);
  color: var(--faint-ink);
  font: italic max(0.27em, 11px) / var(--cell) var(--font-heading);
  text-align: center;
}

.entry {
  position: absolute;
  inset-inline: var(--reach);
  display: flex;
}

.letters {
  display: flex;
}

.cell {
  position: relative;
  display: grid;
  place-items: center;
  min-width: var(--cell);
  height: var(--cell);
  font: 700 calc(var(--cell) * 0.6) / 1 var(--font-heading);
}

.cell.decisive {
  background: linear-gradient(var(--highlighter) 0 0) center / 88% 93% no-repeat;
}

.cell.clashing {
  --pen: var(--alarm);
  color: var(--alarm);
}

.cell.clashing::after {
  content: "";
  position: absolute;
  inset: 0.14em 0.08em;
  border: 2px solid;
  border-radius: 55% 45% 50% 48%;
  rotate: -8deg;
  pointer-events: none;
}

.smudge {
  position: relative;
  display: grid;
  place-items: center;
  width: 100%;
  height: 100%;
  min-height: 0;
  font: inherit;
  padding: 0;
  border-radius: 0.3em;
  color: var(--pen);
  cursor: pointer;
}

.smudge:hover {
  background: #0000000f;
}

.smudge:focus-visible {
  outline: 2px solid var(--ink);
  outline-offset: -2px;
}

.smudge[aria-pressed="true"] {
  background: var(--picked);
  box-shadow: inset 0 0 0 2px var(--picked-ring);
  scale: 0.9;
}

.smudge.inviting {
  outline: 2px dashed var(--picked-ring);
  outline-offset: -4px;
}

.written {
  --smudge-strength: 0.16;
}

.noted {
  --smudge-strength: 0.08;
}

/* This parts one smudge's notes from the next one's. */
.noted::before {
  content: "";
  position: absolute;
  inset: 2px 1px;
  border-radius: 0.2em;
  background: #2e2a3a1c;
}

/* Notes need all of their smudge, so its rings go outside. */
.smudge.noted {
  outline-offset: 0;
  scale: none;
}

.smudge.noted[aria-pressed="true"] {
  box-shadow: 0 0 0 2px var(--picked-ring);
}

/* Five notes take two lines. */
.notes {
  position: relative;
  display: flex;
  flex-wrap: wrap;
  max-width: var(--cell);
  color: var(--graphite);
  font: 700 max(var(--cell) * 0.35, 10.5px) / 1.1 var(--font-print);
}

.note {
  display: flex;
  justify-content: center;
  width: calc(var(--cell) * 0.3);
}

.struck {
  position: relative;
  isolation: isolate;
}

/* The stroke slants, overshoots and lies behind the letter, so that it can't pass for part of it. */
.struck::before {
  content: "";
  position: absolute;
  z-index: -1;
  inset-block: -0.1em;
  width: 0.15em;
  background: var(--strike);
  rotate: 42deg;
}

.pen {
  position: relative;
  rotate: -5deg;
  animation: land 0.22s ease-out;
}

/* A page's flag stands in its margin. A smudge's is in the corner that five notes leave free. */
.flag {
  position: absolute;
  display: grid;
  place-items: center;
  border-radius: 3px;
  background: var(--flag);
  color: #fff;
  pointer-events: none;
}

.flag :global(svg) {
  width: 80%;
  height: 80%;
  fill: currentColor;
}

.leaf > .flag {
  inset: 12% calc(var(--loose) - var(--cell) * 0.12) 12% auto;
  width: calc(var(--cell) * 0.56);
}

.smudge > .flag {
  inset: auto 0 1px auto;
  width: calc(var(--cell) * 0.34);
  height: calc(var(--cell) * 0.34);
}

.smudge:has(> .flag) > .pen {
  translate: -0.16em -0.1em;
}

@keyframes land {
  from {
    scale: 1.7;
    opacity: 0;
  }
}

/* Once the books are apart, a page is an entry in a directory. The timings are in tangle.css. */
.leaf.apart {
  --margin: calc(var(--book) * 0.055);
  --letter: min(var(--cell) * 0.56, var(--book) / (var(--columns) + 6.5));
  top: calc(var(--head) + var(--place) * var(--cell));
  width: calc(var(--book) - var(--spine) - var(--cell) * 0.2);
  transition: left var(--slide), width var(--slide), top var(--close-up);
}

.apart.red {
  left: calc(50% - var(--parting) - var(--book) + var(--spine));
}

.apart.blue {
  left: calc(50% + var(--parting) + var(--cell) * 0.2);
}

.leaf.apart::before {
  inset-inline: 0;
  transition: inset var(--slide);
}

.apart :is(.binding, .folio) {
  opacity: 0;
  transition: opacity 0.4s;
}

.apart .entry {
  inset-inline: var(--margin);
  transition: inset var(--slide);
}

.apart .cell {
  min-width: 0;
  font-size: var(--letter);
  transition: min-width var(--slide), font-size var(--slide);
}

.apart .smudge {
  --smudge-strength: 0;
  color: var(--ink);
  transition: color 0.6s;
}

.apart .pen {
  rotate: 0deg;
  transition: rotate 0.6s;
}

.phone {
  display: flex;
  flex: 1;
  min-width: 0;
  align-items: center;
  gap: 0.3em;
  font: calc(var(--letter) * 0.7) / 1 var(--font-print);
  white-space: nowrap;
  animation: appear var(--close-up) backwards;
}

.phone::before {
  content: "";
  flex: 1;
  height: 0.7em;
  margin-left: 0.3em;
  border-bottom: 2px dotted #0005;
}

@keyframes appear {
  from { opacity: 0; }
}

@media (forced-colors: active) {
  .smudge, .binding {
    border: none;
  }
}
