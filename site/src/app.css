.desk {
  max-width: 74rem;
  margin-inline: auto;
  padding: 0 1.5rem 1rem;
}

main {
  display: grid;
  grid-template-columns: minmax(0, 1fr) 22rem;
  align-items: start;
  gap: 1rem 2rem;
}

aside, .controls {
  display: grid;
  gap: 0.75rem;
}

/* A hint scrolls by itself, so that the board is free to show the page that it's about. */
@media (width >= 56rem) {
  aside:has(:global(.hint)) {
    position: sticky;
    top: 0;
    max-height: 100dvh;
    margin: -0.25rem -1rem 0;
    padding: 0.25rem 1rem 0;
    overflow-y: auto;
  }

  /* This is room for its shadow. */
  aside > :global(.hint) {
    margin-bottom: 1rem;
  }
}

@media (width < 56rem) {
  .desk {
    max-width: 40rem;
    padding: 0 0.5rem calc(var(--dock) + var(--cover) + 1rem);
  }

  /* The controls stay under the thumb, however tall the board is. */
  .docked {
    position: fixed;
    inset: auto 0 0;
    z-index: 2;
    grid-template-columns: minmax(0, 1fr) auto auto;
    place-content: center;
    align-items: center;
    gap: 0.3rem 0.4rem;
    height: var(--dock);
    padding-inline: max(0.5rem, 50% - 26rem);
    background: #141e1c;
  }

  /* This keeps the buttons in line with those that have the count below them. */
  .docked:has(:global(.hint-count)) > :global(.workbench) {
    align-self: start;
  }

  main {
    grid-template-columns: minmax(0, 1fr);
  }
}

@media (width < 40rem) {
  .docked {
    grid-template-columns: minmax(0, 1fr) auto;
  }
}
