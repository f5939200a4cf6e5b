header {
  display: flex;
  align-items: center;
  gap: 0.5rem;
  height: 4.25rem;
}

h1 {
  margin: 0 auto 0 0;
  font-size: clamp(1rem, 4.2vw, 1.6rem);
  line-height: 1.1;
}

h1 em {
  color: var(--gold);
}

header > :global(button) {
  flex: none;
}

/* site/layout.css shows this in a narrow window, which has the rules out of sight. Only the
   smallest puzzles leave room for it. */
.gist {
  display: none;
  margin: 0 0 0.7rem;
  color: var(--faint-chalk);
  font-size: 0.9rem;
  line-height: 1.3;
  text-align: center;
  text-wrap: balance;
}
