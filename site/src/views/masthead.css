header {
  display: flex;
  align-items: center;
  gap: 0.5rem;
  height: 4.25rem;
}

h1 {
  margin: 0 auto 0 0;
  font-size: clamp(1rem, 4.2vw, 1.6rem);
  line-height: 1.1;
}

h1 em {
  color: var(--gold);
}

header > button {
  flex: none;
}
