p {
  min-height: 2lh;
}

.keypad {
  display: grid;
  grid-template-columns: repeat(6, 1fr);
  gap: 0.5rem;
  margin-top: 0.5rem;
}

.keypad > .key {
  position: relative;
  display: grid;
  place-items: center;
  aspect-ratio: 1;
  padding: 0;
  border-radius: 50%;
  background: #fffdf6;
  box-shadow: 0 1px 3px #0005;
  font: 700 1.05rem var(--font-heading);
  cursor: pointer;
}

.keypad > .key:hover {
  scale: 1.06;
}

.keypad > .key[aria-current="true"] {
  box-shadow: 0 0 0 2px var(--paper), 0 0 0 4px var(--ink);
}
