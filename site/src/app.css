.desk {
  max-width: 74rem;
  margin-inline: auto;
  padding: 0 1.5rem 1rem;
}

main {
  display: grid;
  grid-template-columns: minmax(0, 1fr) 22rem;
  align-items: start;
  gap: 1rem 2rem;
}

aside {
  display: grid;
  gap: 0.75rem;
}

@media (width < 56rem) {
  .desk {
    max-width: 40rem;
    padding-inline: 0.5rem;
  }

  main {
    grid-template-columns: minmax(0, 1fr);
  }
}
