@import "stet/look";
@import "./layout.css";

@palette { color: #e9b949; gray: warm }

/* The page is a lamplit desk whatever the device prefers, and what lies on it is paper. */
:root {
  color-scheme: dark;
  --font-heading: Rockwell, "Roboto Slab", "Sitka Small", Georgia, "DejaVu Serif", serif;
  --font-print: "Franklin Gothic Medium", "Helvetica Neue", Arial, "Liberation Sans", sans-serif;
  --desk: #1c2a27;
  --dark-desk: #141e1c;
  --chalk: #f3ecd9;
  --faint-chalk: #b4bfb3;
  --paper: #f8f1de;
  --tile-edge: #c9b88c;
  --picked: #f7d678;
  --picked-ring: #8a5b00;
  --ink: #27221c;
  --faint-ink: #6a6051;
  --pen: #14603f;
  --graphite: #34383f;
  --flag: #6b2bb5;
  --faint-flag: #d9bfff;
  --gold: #efc561;
  --highlighter: #ffe14dcc;
  --alarm: #c81e1e;
  --strike: #e8402f;
}

body {
  min-height: 100dvh;
  color: var(--chalk);
  background: radial-gradient(ellipse 75% 70% at 42% 35%, #34504a, transparent) var(--desk) fixed;
}

/* Whatever belongs to a book takes its colors from one of these. */
.red {
  --cloth: #a5332a;
  --dark-cloth: #70201b;
  --leaf: #fbdcd0;
}

.blue {
  --cloth: #27599a;
  --dark-cloth: #183a68;
  --leaf: #d6e7f7;
}

/* These buttons lie on the desk itself. */
.desk-button {
  background: #ffffff1c;
  color: var(--chalk);
}

.desk-button:hover:enabled {
  background: #ffffff30;
}

/* An index card. It's also `light`, so that the look's buttons suit it. */
.index-card {
  display: grid;
  gap: 0.75rem;
  padding: 1.1rem 1.25rem 1.25rem;
  border-radius: 0.4rem;
  background: var(--paper);
  box-shadow: 0 0.5rem 1.2rem #0006;
  color: var(--ink);
  font-size: 0.95rem;
  line-height: 1.45;
}

.index-card h2 {
  padding: 0 1.25rem 0.45rem 0;
  border-bottom: 3px double #c9655a;
  font: 700 1.2rem / 1.25 var(--font-heading);
}

section.index-card {
  position: relative;
}

.index-card .close {
  position: absolute;
  top: 0.8rem;
  right: 0.7rem;
}

.index-card :is(h2, p, ol, ul, dl) {
  margin: 0;
}

.index-card footer button:not(.primary) {
  background: #27221c18;
}

.index-card footer {
  display: flex;
  flex-wrap: wrap;
  gap: 0.5rem;
}

.toast {
  gap: 0.3rem;
  width: 100%;
  max-width: 28rem;
  margin: 0;
  padding-block: 0.15rem;
  font-size: 0.875rem;
  line-height: 1.15;
  pointer-events: auto;
}

/* A high-contrast theme takes away backgrounds and shadows, so lines stand in for them. */
@media (forced-colors: active) {
  section.index-card, .docked {
    outline: 1px solid;
  }

  /* A button that draws itself in the theme's colors would otherwise keep its gold ring. */
  :focus-visible:not(.books *) {
    outline-color: Highlight;
  }

  .toast[data-kind="error"] {
    outline: 3px solid;
    outline-offset: -3px;
  }

  .toast[data-kind="warning"] {
    outline: 3px dashed;
    outline-offset: -3px;
  }
}

@media (prefers-reduced-motion: reduce) {
  *, ::before, ::after {
    animation: none !important;
    transition: none !important;
  }
}
