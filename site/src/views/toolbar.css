.tools {
  display: flex;
  gap: 0.4rem;
}

.tools > button {
  min-height: 2.6rem;
}

.primary {
  flex: 1;
}

.icon {
  width: 3.2rem;
}
