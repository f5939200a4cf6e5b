.tools {
  display: flex;
  gap: 0.4rem;
}

.tools > button {
  min-height: 2.6rem;
}

.primary {
  flex: 1;
}

.icon {
  width: 3.2rem;
}

@media (width < 30rem) {
  .tools {
    gap: 0.25rem;
  }

  .icon {
    width: 2.5rem;
  }
}
