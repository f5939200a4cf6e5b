.workbench {
  display: flex;
  gap: 0.4rem;
}

button {
  flex: none;
  min-height: 2.6rem;
}

.pencil[aria-checked="true"], .pencil[aria-checked="true"]:hover {
  background: var(--paper);
  color: var(--ink);
}

.toggle {
  --knob: left;
  width: 1.7rem;
  height: 1rem;
  border: 1px solid;
  border-radius: 0.5rem;
  background: radial-gradient(circle, currentColor 0.3rem, transparent 0.35rem) var(--knob) / 0.9rem no-repeat;
}

[aria-checked="true"] > .toggle {
  --knob: right;
  border-color: var(--ink);
  background-color: var(--ink);
  color: var(--paper);
}

@media (width < 56rem) {
  button {
    min-height: 2.4rem;
    padding-inline: 0.6rem;
  }
}

@media (width < 40rem) {
  .workbench {
    grid-area: 1 / 1 / auto / -1;
  }
}
