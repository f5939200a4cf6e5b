.workbench {
  display: flex;
  gap: 0.4rem;
}

button {
  flex: none;
  min-height: 2.6rem;
  padding-inline: 0.6rem;
}

#try, .trial {
  flex: 1;
  white-space: nowrap;
}

.trial {
  display: flex;
  align-items: center;
  gap: 3px;
  padding: 3px 3px 3px 0.5rem;
  border-radius: 0.5rem;
  background: var(--flag);
  color: #fff;
}

.trial > b {
  display: flex;
  flex: 1;
  align-items: center;
  gap: 0.25rem;
  margin-right: 0.25rem;
  font-size: 0.9rem;
}

.trial > b :global(svg) {
  fill: currentColor;
}

.trial > button {
  align-self: stretch;
  min-height: 0;
  background: #ffffff30;
  color: #fff;
}

.pencil[aria-checked="true"], .pencil[aria-checked="true"]:hover {
  background: var(--paper);
  color: var(--ink);
}

.toggle {
  --knob: left;
  width: 1.7rem;
  height: 1rem;
  border: 1px solid;
  border-radius: 0.5rem;
  background: radial-gradient(circle, currentColor 0.3rem, transparent 0.35rem) var(--knob) / 0.9rem no-repeat;
}

[aria-checked="true"] > .toggle {
  --knob: right;
  border-color: var(--ink);
  background-color: var(--ink);
  color: var(--paper);
}

@media (forced-colors: active) {
  .pencil[aria-checked="true"], .pencil[aria-checked="true"]:hover {
    forced-color-adjust: none;
    background: Highlight;
    color: HighlightText;
  }

  .toggle {
    forced-color-adjust: none;
    color: ButtonText;
  }

  [aria-checked="true"] > .toggle {
    border-color: HighlightText;
    background-color: HighlightText;
    color: Highlight;
  }

  .trial {
    outline: 2px dashed;
  }
}
