@import "stet/look";

@palette { color: #e9b949; gray: warm }

/* The page is a lamplit desk whatever the device prefers, and what lies on it is paper. */
:root {
  color-scheme: dark;
  --font-heading: Rockwell, "Roboto Slab", "Sitka Small", Georgia, "DejaVu Serif", serif;
  --font-print: "Franklin Gothic Medium", "Helvetica Neue", Arial, "Liberation Sans", sans-serif;
  --desk: #1c2a27;
  --chalk: #f3ecd9;
  --faint-chalk: #b4bfb3;
  --paper: #f8f1de;
  --ink: #27221c;
  --faint-ink: #6a6051;
  --pen: #14603f;
  --graphite: #34383f;
  --flag: #6b2bb5;
  --faint-flag: #d9bfff;
  --gold: #efc561;
  --highlighter: #ffe14dcc;
  --alarm: #c81e1e;
  --strike: #e8402f;
  --dock: 3.6rem;
  --least-hint: 4.5rem;
}

body {
  min-height: 100dvh;
  color: var(--chalk);
  background: radial-gradient(ellipse 75% 70% at 42% 35%, #34504a, transparent) var(--desk) fixed;
}

/* Whatever belongs to a book takes its colors from one of these. */
.red {
  --cloth: #a5332a;
  --dark-cloth: #70201b;
  --leaf: #fbdcd0;
}

.blue {
  --cloth: #27599a;
  --dark-cloth: #183a68;
  --leaf: #d6e7f7;
}

/* These buttons lie on the desk itself. */
.desk-button {
  background: #ffffff1c;
  color: var(--chalk);
}

.desk-button:hover:enabled {
  background: #ffffff30;
}

/* An index card. It's also `light`, so that the look's buttons suit it. */
.index-card {
  display: grid;
  gap: 0.75rem;
  padding: 1.1rem 1.25rem 1.25rem;
  border-radius: 0.4rem;
  background: var(--paper);
  box-shadow: 0 0.5rem 1.2rem #0006;
  color: var(--ink);
  font-size: 0.95rem;
  line-height: 1.45;
}

.index-card h2 {
  padding: 0 1.25rem 0.45rem 0;
  border-bottom: 3px double #c9655a;
  font: 700 1.2rem / 1.25 var(--font-heading);
}

section.index-card {
  position: relative;
}

.index-card .close {
  position: absolute;
  top: 0.8rem;
  right: 0.7rem;
}

.index-card :is(h2, p, ol, ul, dl) {
  margin: 0;
}

.index-card footer button:not(.primary) {
  background: #27221c18;
}

.index-card footer {
  display: flex;
  flex-wrap: wrap;
  gap: 0.5rem;
}

/* Notices lie above the board, where no control is, and side by side if there's room. */
.toasts {
  --toasts-inset: 1rem max(24.5rem, 50% - 12.5rem) auto max(1rem, 50% - 36rem);
  display: grid;
  grid-template-columns: repeat(auto-fit, minmax(min(15rem, 100%), 1fr));
  gap: 0.25rem;
  width: auto;
  pointer-events: none;
}

.toast {
  gap: 0.3rem;
  width: 100%;
  max-width: 28rem;
  margin: 0;
  padding-block: 0.15rem;
  font-size: 0.875rem;
  line-height: 1.15;
  pointer-events: auto;
}

@media (width < 56rem) {
  /* The controls and the tray lie over the foot of the window, so scrolling has to clear them. */
  :root {
    scroll-padding-bottom: calc(var(--dock) + var(--tray, 0rem));
  }

  /* However many there are, they stop short of the tray or a hint's button. */
  .toasts {
    --top: 3.4rem;
    --toasts-inset: var(--top) 0.5rem auto;
    max-height: calc(100dvh - var(--top) - var(--least-hint) - var(--dock) - 0.5rem) !important;
    justify-items: center;
    overflow-y: auto;
    scrollbar-width: none;
  }

  /* They leave the masthead's buttons free, unless its room is needed. */
  .toasts:is(.above-hint, :has(.toast:nth-child(3))) {
    --top: 0.25rem;
  }

  /* They move into a dialog while it's open, and would cover its Close. */
  dialog:has(.toast) {
    top: var(--notices);
    max-height: calc(100dvh - var(--notices) - 1rem);
  }
}

/* The controls take two lines here. */
@media (width < 40rem) {
  :root {
    --dock: 6.1rem;
  }
}

@media (width < 56rem) and (height < 47rem), (width < 40rem) and (height < 49.5rem) {
  :root:has(.tray):not(:has(.hint)) {
    --tray: 3.2rem;
  }
}

/* A high-contrast theme takes away backgrounds and shadows, so lines stand in for them. */
@media (forced-colors: active) {
  section.index-card, .docked {
    outline: 1px solid;
  }

  /* A button that draws itself in the theme's colors would otherwise keep its gold ring. */
  :focus-visible:not(.books *) {
    outline-color: Highlight;
  }

  .toast[data-kind="error"] {
    outline: 3px solid;
    outline-offset: -3px;
  }

  .toast[data-kind="warning"] {
    outline: 3px dashed;
    outline-offset: -3px;
  }
}

@media (prefers-reduced-motion: reduce) {
  *, ::before, ::after {
    animation: none !important;
    transition: none !important;
  }
}
