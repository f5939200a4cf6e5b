.desk {
  max-width: 74rem;
  margin-inline: auto;
  padding: 0 1.5rem 1rem;
}

header {
  display: flex;
  align-items: center;
  gap: 0.5rem;
  height: 4.25rem;
}

h1 {
  margin: 0 auto 0 0;
  font-size: clamp(1rem, 4.2vw, 1.6rem);
  line-height: 1.1;
}

h1 em {
  color: var(--gold);
}

main {
  display: grid;
  grid-template-columns: minmax(0, 1fr) 22rem;
  align-items: start;
  gap: 1rem 2rem;
}

aside {
  display: grid;
  gap: 0.75rem;
}

@media (width < 56rem) {
  .desk {
    max-width: 40rem;
    padding-inline: 0.5rem;
  }

  main {
    grid-template-columns: minmax(0, 1fr);
  }
}
