/* Every rule that depends on the window's size is here. There are two layouts.

   Wide     From 56rem. The controls and a card stand beside the board.
   Narrow   The controls are docked at the foot of the window, and a hint's card lies over the board
            just above them. The dock has one line from 40rem, and two on a phone held upright.
            In a short window, a tray brings up the tiles that are out of sight.

   In both, notices lie at the top. src/layout.stet measures how far down they reach, as --notices,
   and how much a hint's card covers, as --cover.

   The views' own sheets come after this one, so a rule that overrides one of theirs names a parent
   too, as in `.desk .tray`. */

:root {
  /* These are the height that the board may fill, and how small its cells get before it scrolls. */
  --board-height: calc(100dvh - 5.5rem);
  --least-cell: 29px;
}

/* This is a board's height in cells: its pages, its deepest rack of tiles, and what's round them. */
.tangle, .hint {
  --rack-cells: calc(0.86 * var(--deepest));
  --board-cells: calc(var(--rows) + var(--rack-cells) + 2.5);
}

.desk {
  max-width: 74rem;
  margin-inline: auto;
  padding: 0 1.5rem 1rem;
}

main {
  display: grid;
  grid-template-columns: minmax(0, 1fr) 22rem;
  align-items: start;
  gap: 1rem 2rem;
}

aside, .controls {
  display: grid;
  gap: 0.75rem;
}

/* Notices lie above the board, where no control is, and side by side if there's room. */
.toasts {
  --toasts-inset: 1rem max(24.5rem, 50% - 12.5rem) auto max(1rem, 50% - 36rem);
  display: grid;
  grid-template-columns: repeat(auto-fit, minmax(min(15rem, 100%), 1fr));
  gap: 0.25rem;
  width: auto;
  pointer-events: none;
}

/* Wide. A hint scrolls by itself, so that the board is free to show the page that it's about. */
@media (width >= 56rem) {
  aside:has(.hint) {
    position: sticky;
    top: 0;
    max-height: 100dvh;
    margin: -0.25rem -1rem 0;
    padding: 0.25rem 1rem 0;
    overflow-y: auto;
  }

  /* This is room for its shadow. */
  aside > .hint {
    margin-bottom: 1rem;
  }
}

/* A hint is set tighter wherever it's short of room. */
@media (width < 56rem), (height < 32rem) {
  .desk .hint {
    gap: 0.45rem;
    font-size: 0.875rem;
  }

  .hint figure {
    --line: 1.7rem;
  }
}

/* Narrow, from here to the end. */
@media (width < 56rem) {
  :root {
    --dock: 3.6rem;
    --least-hint: 4.5rem;
    --board-height: calc(100dvh - var(--dock) - 4rem);
    --least-cell: 34px;

    /* The dock and the tray lie over the foot of the window, so scrolling has to clear them. */
    scroll-padding-bottom: calc(var(--dock) + var(--tray, 0rem));
  }

  .leaf, .smudge, .binding {
    scroll-margin-bottom: calc(var(--cover) + 0.4rem);
  }

  .desk {
    max-width: 40rem;
    padding: 0 0.5rem calc(var(--dock) + var(--cover) + 1rem);
  }

  .desk > header {
    height: 3.4rem;
  }

  .desk > .gist {
    display: block;
  }

  main {
    grid-template-columns: minmax(0, 1fr);
  }

  /* The controls stay under the thumb, however tall the board is. */
  .docked {
    position: fixed;
    inset: auto 0 0;
    z-index: 2;
    grid-template-columns: minmax(0, 1fr) auto auto;
    place-content: center;
    align-items: center;
    gap: 0.3rem 0.4rem;
    height: var(--dock);
    padding-inline: max(0.5rem, 50% - 26rem);
    background: var(--dark-desk);
  }

  .workbench > button {
    min-height: 2.4rem;
  }

  /* The dock keeps its height for the count of hints, so that the board stays still. The buttons
     above the count give up a little, and the others stay in line with them. */
  .tools:has(.hint-count) > button {
    height: 2.3rem;
    min-height: 0;
  }

  .docked:has(.hint-count) > .workbench {
    align-self: start;
  }

  .tools .hint-count {
    margin-top: 1px;
    font-size: 0.76rem;
  }

  /* The dock on one line. Pencil would move when a trial begins, but for these widths. */
  @media (width >= 40rem) {
    #try, .trial {
      min-width: 13rem;
    }
  }

  @media (40rem <= width < 46rem) {
    #try, .trial {
      min-width: 11.6rem;
    }

    .workbench svg {
      display: none;
    }
  }

  /* The dock on two lines. */
  @media (width < 40rem) {
    :root {
      --dock: 6.1rem;
    }

    .docked {
      grid-template-columns: minmax(0, 1fr) auto;
    }

    .workbench {
      grid-area: 1 / 1 / auto / -1;
    }
  }

  /* Where either dock is crowded, its status and then its buttons shrink. */
  @media (width < 30rem), (width >= 40rem) {
    .controls > p {
      padding: 0.25rem 0.4rem;
      font-size: 0.76rem;
      line-height: 1.2;
    }
  }

  @media (width < 30rem), (40rem <= width < 50rem) {
    .controls .tools {
      column-gap: 0.25rem;
    }

    .controls .tools > .icon {
      width: 2.5rem;
    }
  }

  /* A short window has the tray. The dock's second line makes a window short that much sooner. */
  @media (height < 47rem), (width < 40rem) and (height < 49.5rem) {
    .desk .tray {
      display: flex;
    }

    :root:has(.tray):not(:has(.hint)) {
      --tray: 3.2rem;
    }
  }

  /* A hint's card leaves at least one page in sight. It's given a Hamlet's --rows and --deepest,
     since no puzzle has taller pages. */
  .desk .hint {
    --tallest-page: max(var(--least-cell), var(--board-height) / round(down, var(--board-cells), 1));
    position: fixed;
    inset: auto max(0.5rem, 50% - 14rem) calc(var(--dock) + 0.3rem);
    z-index: 1;
    max-height: max(var(--least-hint), 100dvh - var(--dock) - var(--notices) - var(--tallest-page) - 0.45rem);
    padding: 0.8rem 1rem 0;
    overflow-y: auto;
    scroll-padding-top: 0.8rem;
    box-shadow: 0 0 1.5rem #000;
  }

  .not-yet {
    position: sticky;
    top: -0.8rem;
    z-index: 1;
  }

  /* On a phone held sideways, its headings stay beside its words. */
  @media (width >= 35rem) and (height < 32rem) {
    .desk .hint:has(figure) {
      inset-inline: max(0.5rem, 50% - 24rem);
      grid-template-columns: 17rem minmax(0, 1fr);
      grid-template-rows: auto auto auto 1fr;
      gap: 0 1rem;
      line-height: 1.3;
    }

    .hint:has(figure) > :is(h2, .not-yet, .words, footer) {
      grid-column: 2;
    }

    .hint:has(figure) > :is(h2, .not-yet) {
      margin-bottom: 0.4rem;
    }

    .hint figure {
      position: sticky;
      top: 0;
      grid-area: 1 / 1 / span 4;
      align-self: start;
    }
  }

  /* However many notices there are, they stop short of the tray or a hint's button. */
  .toasts {
    --top: 3.4rem;
    --toasts-inset: var(--top) 0.5rem auto;
    max-height: calc(100dvh - var(--top) - var(--least-hint) - var(--dock) - 0.5rem) !important;
    justify-items: center;
    overflow-y: auto;
    scrollbar-width: none;
  }

  /* They leave the masthead's buttons free, unless its room is needed. */
  .toasts:is(.above-hint, :has(.toast:nth-child(3))) {
    --top: 0.25rem;
  }

  /* They move into a dialog while it's open, and would cover its Close. */
  dialog:has(.toast) {
    top: var(--notices);
    max-height: calc(100dvh - var(--notices) - 1rem);
  }
}
