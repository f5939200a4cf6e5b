.tools {
  display: flex;
  gap: 0.4rem;
}

.tools > :global(button) {
  min-height: 2.6rem;
}

.primary {
  flex: 1;
}

.tools > :global(.icon) {
  width: 3.2rem;
}

@media (width < 30rem), (40rem <= width < 50rem) {
  .tools {
    gap: 0.25rem;
  }

  .tools > :global(.icon) {
    width: 2.5rem;
  }
}
