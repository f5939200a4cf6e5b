section.hint {
  padding-bottom: 0.55rem;
  animation: deal 0.25s ease-out;
}

.not-yet {
  padding: 0.25rem 0.5rem;
  border-left: 3px solid var(--gold);
  background: #f0e4c0;
  font-size: 0.9em;
  line-height: 1.3;
}

figure {
  --glyph: 2rem;
  --line: 2rem;
  --label: 3.6rem;
  display: grid;
  justify-items: center;
  gap: 2px;
  margin: 0;
}

.line {
  display: flex;
  align-items: center;
  padding-right: 0.4rem;
  border-inline: 4px solid transparent;
  border-radius: 3px;
  background: var(--leaf, #fffdf6);
  box-shadow: 0 1px 2px #0004;
}

.line.red { border-left-color: var(--cloth); }
.line.blue { border-right-color: var(--cloth); }

.line small {
  width: var(--label);
  padding-left: 0.3rem;
  color: var(--faint-ink);
  font: italic 0.72rem var(--font-heading);
  white-space: nowrap;
}

.glyph {
  position: relative;
  display: grid;
  place-items: center;
  width: var(--glyph);
  height: var(--line);
  font: 700 calc(var(--line) * 0.6) / 1 var(--font-heading);
}

.glyph.decisive {
  background: var(--highlighter);
}

.glyph i {
  color: var(--faint-ink);
  font-weight: 400;
  text-decoration: underline dotted;
}

/* A tag under the letter says which spare it is. The caption says the same to a screen reader. */
.glyph i:not(.range) {
  margin-bottom: 0.6rem;
  font-size: 0.85em;
}

.glyph i::after {
  position: absolute;
  inset: auto 0 1px;
  color: var(--ink);
  font: 0.56rem / 1 var(--font-print);
  letter-spacing: -0.02em;
  text-align: center;
}

.glyph i.earliest::after { content: "earliest"; }
.glyph i.latest::after { content: "latest"; }
.glyph i.only::after { content: "only"; }

.glyph i.range {
  font-size: 0.66em;
  font-weight: 700;
  letter-spacing: -0.06em;
  white-space: nowrap;
}

.glyph b {
  display: grid;
  place-items: center;
  width: 84%;
  height: 84%;
  border-radius: 0.3em;
  background: var(--ink);
  color: var(--gold);
}

/* The pointer is centered under the lines, and then moved along to its column. */
.pointer {
  translate: calc((var(--label) - 0.4rem) / 2 + (var(--at) + 0.5 - var(--columns) / 2) * var(--glyph));
  font: 700 0.72rem / 1.1 var(--font-print);
  text-align: center;
}

.pointer::before {
  content: "";
  display: block;
  width: 0;
  margin: -3px auto 2px;
  border: 5px solid transparent;
  border-bottom-color: currentColor;
}

figcaption {
  color: var(--faint-ink);
  font-size: 0.75rem;
  line-height: 1.3;
  text-align: center;
}

.words {
  display: grid;
  gap: 0.5rem;
  scroll-margin-bottom: 3.2rem;
}

/* The button is taller for a finger. */
@media (pointer: coarse) {
  .words {
    scroll-margin-bottom: 3.8rem;
  }
}

.verdict {
  font-weight: 600;
}

.footnotes {
  color: var(--faint-ink);
  font-size: 0.85em;
}

/* The button takes the focus, and would otherwise scroll the headings away. */
footer {
  position: sticky;
  bottom: 0;
  z-index: 1;
  padding-block: 0.3rem 0.7rem;
  background: var(--paper);
}

@keyframes deal {
  from { opacity: 0; translate: 0 0.6rem; }
}

/* The headings are pages of the books, and keep their colors as those do. */
@media (forced-colors: active) {
  .line {
    forced-color-adjust: none;
    color: var(--ink);
  }

  .pointer::before {
    forced-color-adjust: none;
    border-bottom-color: CanvasText;
  }
}
