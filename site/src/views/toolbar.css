.tools {
  display: grid;
  grid-template-columns: 1fr repeat(3, auto);
  column-gap: 0.4rem;
}

.tools > :global(button) {
  min-height: 2.6rem;
}

.tools > :global(.icon) {
  width: 3.2rem;
}

.counter {
  grid-column: 1 / -1;
}

.hint-count {
  margin: 0.25rem 0 0 0.5rem;
  color: var(--gold);
  font-size: 0.9rem;
  font-weight: 600;
  line-height: 1;
}

/* The browser's backing for text would cut into the button above. */
@media (forced-colors: active) {
  .hint-count {
    forced-color-adjust: none;
    color: CanvasText;
  }
}
