/* site/layout.css shows it in a short window. */
.tray {
  position: fixed;
  bottom: var(--dock);
  left: 50%;
  display: none;
  gap: 0.4rem;
  padding: 0.4rem 0.5rem 0.2rem;
  border-radius: 0.8rem 0.8rem 0 0;
  background: var(--dark-desk);
  translate: -50%;
}

.tray > button {
  width: 2.6rem;
  height: 2.5rem;
  border-radius: 0.35rem;
  background: var(--paper);
  box-shadow: inset 0 -3px 0 var(--tile-edge);
  color: var(--pen);
  font: 700 1.4rem / 1 var(--font-heading);
  text-align: center;
}

.tray > .penciled {
  color: var(--graphite);
  font-family: var(--font-print);
}

.tray > [aria-pressed="true"] {
  background: var(--picked);
  box-shadow: inset 0 0 0 3px var(--picked-ring);
}

@media (forced-colors: active) {
  .tray {
    border: 1px solid;
  }

  .tray > button, .tray > .penciled {
    forced-color-adjust: none;
    background: CanvasText;
    box-shadow: none;
    color: Canvas;
  }

  .tray > [aria-pressed="true"] {
    background: Highlight;
    box-shadow: inset 0 0 0 2px Highlight, inset 0 0 0 4px HighlightText;
    color: HighlightText;
  }
}
