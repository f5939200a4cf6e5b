svg {
  position: absolute;
  inset: 0;
  width: 100%;
  height: 100%;
  fill: #2e2a3a;
  fill-opacity: 0.36;
  opacity: var(--smudge-strength, 1);
  transition: opacity 0.35s;
  pointer-events: none;
}
