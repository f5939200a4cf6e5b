svg {
  width: 100%;
  max-width: 24rem;
  margin-inline: auto;
}

text {
  font-family: var(--font-print);
  text-anchor: middle;
}

.band { fill: #27221c14; transition: fill 0.3s; shape-rendering: crispEdges; }
.mark { fill: var(--faint-ink); font-size: 9px; }
.pin { fill: #6a6051; }
.spare { fill: #fff; font-size: 11px; font-weight: 700; }

.fits .band { fill: var(--highlighter); }
.fits .mark { fill: var(--ink); font-weight: 700; }
.fits .pin { fill: var(--pen); }

/* A drawing keeps its colors, so it needs its paper. */
@media (forced-colors: active) {
  svg {
    forced-color-adjust: none;
    background: var(--paper);
  }
}
