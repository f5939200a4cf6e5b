svg {
  width: 100%;
  max-width: 24rem;
  margin-inline: auto;
}

text {
  font-family: var(--font-print);
  text-anchor: middle;
}

.band { fill: #27221c14; shape-rendering: crispEdges; }
.mark { fill: var(--faint-ink); font-size: 9px; }
.pin { fill: #8a7f6d; }
.spare { fill: #fff; font-size: 11px; font-weight: 700; }

.fits .band { fill: var(--highlighter); }
.fits .mark { fill: var(--ink); font-weight: 700; }
.fits .pin { fill: var(--pen); }
