.racks {
  display: flex;
  align-items: start;
  justify-content: center;
  padding-top: 0.2em;
}

.rack {
  display: grid;
  justify-items: center;
  gap: 0.07em;
  width: calc(var(--cell) - 2px);
  margin-inline: 1px;
  padding-bottom: 0.09em;
  border-radius: 0.16em;
  background: #0003;
  transition: background-color 0.2s;
}

.rack.inviting {
  background: #efc56155;
}

.rack-number {
  color: var(--faint-chalk);
  font: italic max(0.27em, 11px) / 1.4 var(--font-heading);
}

.tile {
  display: grid;
  place-items: center;
  width: calc(var(--cell) * 0.82);
  height: calc(var(--cell) * 0.79);
  min-height: 0;
  padding: 0;
  border-radius: 0.22em;
  background: var(--paper);
  box-shadow: inset 0 -0.1em 0 var(--tile-edge), 0 0.06em 0.1em #0008;
  color: var(--pen);
  font: 700 calc(var(--cell) * 0.5) / 1 var(--font-heading);
  scroll-margin-bottom: var(--cover);
  cursor: grab;
  touch-action: none;
  transition: translate 0.12s, background-color 0.12s;
}

.tile:hover {
  translate: 0 -0.05em;
}

.tile[aria-pressed="true"] {
  background: var(--picked);
  translate: 0 -0.12em;
}

.tile.used {
  background: none;
  box-shadow: inset 0 0 0 1px #fff2;
  color: #fff5;
  translate: none;
  cursor: pointer;
}

/* A note uses no tile, so one that's in use can still be picked up. */
.penciling .tile {
  color: var(--graphite);
  font-family: var(--font-print);
}

.penciling .tile.used {
  box-shadow: inset 0 0 0 1px #fff7;
  color: var(--chalk);
  cursor: grab;
}

.penciling .used[aria-pressed="true"] {
  outline: 2px solid var(--picked);
}

.tile.carried {
  position: fixed;
  z-index: 3;
  translate: -50% -50%;
  rotate: -6deg;
  box-shadow: inset 0 -0.1em 0 var(--tile-edge), 0 0.3em 0.5em #0009;
  pointer-events: none;
}

/* A spare tile is solid, and a used one is only an outline. */
@media (forced-colors: active) {
  .rack.inviting {
    outline: 3px solid Highlight;
  }

  .tile, .penciling .tile, .tile.carried {
    forced-color-adjust: none;
    border: 1px solid Canvas;
    background: CanvasText;
    box-shadow: none;
    color: Canvas;
  }

  .tile[aria-pressed="true"] {
    background: Highlight;
    color: HighlightText;
  }

  .tile.used, .penciling .tile.used {
    border: 1px dashed;
    background: Canvas;
    box-shadow: none;
    color: GrayText;
  }

  .penciling .tile.used {
    color: CanvasText;
  }

  .penciling .used[aria-pressed="true"] {
    outline: 3px solid Highlight;
  }
}
