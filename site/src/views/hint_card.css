section.hint.index-card {
  padding-bottom: 0.55rem;
  animation: deal 0.25s ease-out;
}

.not-yet {
  padding: 0.25rem 0.5rem;
  border-left: 3px solid var(--gold);
  background: #f0e4c0;
  font-size: 0.9em;
  line-height: 1.3;
}

figure {
  --glyph: 2rem;
  --line: 2rem;
  --label: 3.6rem;
  display: grid;
  justify-items: center;
  gap: 2px;
  margin: 0;
}

.line {
  display: flex;
  align-items: center;
  padding-right: 0.4rem;
  border-inline: 4px solid transparent;
  border-radius: 3px;
  background: var(--leaf, #fffdf6);
  box-shadow: 0 1px 2px #0004;
}

.line.red { border-left-color: var(--cloth); }
.line.blue { border-right-color: var(--cloth); }

.line small {
  width: var(--label);
  padding-left: 0.3rem;
  color: var(--faint-ink);
  font: italic 0.72rem var(--font-heading);
  white-space: nowrap;
}

.glyph {
  position: relative;
  display: grid;
  place-items: center;
  width: var(--glyph);
  height: var(--line);
  font: 700 calc(var(--line) * 0.6) / 1 var(--font-heading);
}

.glyph.decisive {
  background: var(--highlighter);
}

.glyph i {
  color: var(--faint-ink);
  font-weight: 400;
  text-decoration: underline dotted;
}

/* A tag under the letter says which spare it is. The caption says the same to a screen reader. */
.glyph i:not(.range) {
  margin-bottom: 0.6rem;
  font-size: 0.85em;
}

.glyph i::after {
  position: absolute;
  inset: auto 0 1px;
  color: var(--ink);
  font: 0.56rem / 1 var(--font-print);
  letter-spacing: -0.02em;
  text-align: center;
}

.glyph i.earliest::after { content: "earliest"; }
.glyph i.latest::after { content: "latest"; }
.glyph i.only::after { content: "only"; }

.glyph i.range {
  font-size: 0.66em;
  font-weight: 700;
  letter-spacing: -0.06em;
  white-space: nowrap;
}

.glyph b {
  display: grid;
  place-items: center;
  width: 84%;
  height: 84%;
  border-radius: 0.3em;
  background: var(--ink);
  color: var(--gold);
}

/* The pointer is centered under the lines, and then moved along to its column. */
.pointer {
  translate: calc((var(--label) - 0.4rem) / 2 + (var(--at) + 0.5 - var(--columns) / 2) * var(--glyph));
  font: 700 0.72rem / 1.1 var(--font-print);
  text-align: center;
}

.pointer::before {
  content: "";
  display: block;
  width: 0;
  margin: -3px auto 2px;
  border: 5px solid transparent;
  border-bottom-color: currentColor;
}

figcaption {
  color: var(--faint-ink);
  font-size: 0.75rem;
  line-height: 1.3;
  text-align: center;
}

.words {
  display: grid;
  gap: 0.5rem;
  scroll-margin-bottom: 3.2rem;
}

/* The button is taller for a finger. */
@media (pointer: coarse) {
  .words {
    scroll-margin-bottom: 3.8rem;
  }
}

.verdict {
  font-weight: 600;
}

.footnotes {
  color: var(--faint-ink);
  font-size: 0.85em;
}

/* The button takes the focus, and would otherwise scroll the headings away. */
footer {
  position: sticky;
  bottom: 0;
  z-index: 1;
  padding-block: 0.3rem 0.7rem;
  background: var(--paper);
}

@keyframes deal {
  from { opacity: 0; translate: 0 0.6rem; }
}

@media (width < 56rem) or (height < 32rem) {
  section.hint.index-card {
    gap: 0.45rem;
    font-size: 0.875rem;
  }

  figure {
    --line: 1.7rem;
  }
}

/* With no room beside the board, the card lies over the foot of it, and leaves at least one page in sight. */
@media (width < 56rem) {
  section.hint.index-card {
    /* That's a Hamlet's, by the sums in tangle.css. */
    --tallest-page: max(34px, (100dvh - var(--dock) - 4rem) / 11);
    position: fixed;
    inset: auto max(0.5rem, 50% - 14rem) calc(var(--dock) + 0.3rem);
    z-index: 1;
    max-height: max(var(--least-hint), 100dvh - var(--dock) - var(--notices) - var(--tallest-page) - 0.45rem);
    padding: 0.8rem 1rem 0;
    overflow-y: auto;
    scroll-padding-top: 0.8rem;
    box-shadow: 0 0 1.5rem #000;
  }

  .not-yet {
    position: sticky;
    top: -0.8rem;
    z-index: 1;
  }
}

/* In a window that's too short for both, the headings stay beside the words. */
@media (35rem <= width < 56rem) and (height < 32rem) {
  section.hint.index-card:has(figure) {
    inset-inline: max(0.5rem, 50% - 24rem);
    grid-template-columns: 17rem minmax(0, 1fr);
    grid-template-rows: auto auto auto 1fr;
    gap: 0 1rem;
    line-height: 1.3;
  }

  .hint:has(figure) > :is(h2, .not-yet, .words, footer) {
    grid-column: 2;
  }

  .hint:has(figure) > :is(h2, .not-yet) {
    margin-bottom: 0.4rem;
  }

  figure {
    position: sticky;
    top: 0;
    grid-area: 1 / 1 / span 4;
    align-self: start;
  }
}

/* The headings are pages of the books, and keep their colors as those do. */
@media (forced-colors: active) {
  .line {
    forced-color-adjust: none;
    color: var(--ink);
  }

  .pointer::before {
    forced-color-adjust: none;
    border-bottom-color: CanvasText;
  }
}
