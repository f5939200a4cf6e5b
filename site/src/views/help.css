ol {
  display: grid;
  gap: 0.4rem;
  padding-left: 1.3rem;
}

.aside {
  color: var(--faint-ink);
}

.keyboard {
  display: grid;
  gap: 0.5rem;
}

@media (hover: none) {
  .keyboard {
    display: none;
  }
}
