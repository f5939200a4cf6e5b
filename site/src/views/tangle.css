.stage {
  container-type: inline-size;
}

/* Everything on the board is measured in cells, which are as large as the window allows. */
.tangle {
  --tallest: calc(var(--board-height) / var(--board-cells));
  --cell: min(100cqw / (var(--columns) + 3.7), max(var(--tallest), var(--least-cell)), 60px);
  --spine: calc(var(--cell) * 0.3);
  --side: min(var(--cell) * 3.2, (100cqw - var(--columns) * var(--cell)) / 2);
  --half: calc(var(--columns) * var(--cell) / 2 + var(--side));
  --head: calc(var(--cell) * 1.4);
  font-size: var(--cell);
  user-select: none;
}

.books {
  position: relative;
  height: calc(var(--head) + (var(--rows) + 0.3) * var(--cell));
}

.trying .books::after {
  content: "";
  position: absolute;
  inset: -4px calc(50% - var(--half) - 4px) -6px;
  border: 2px dashed var(--faint-flag);
  border-radius: 0.32em;
  pointer-events: none;
}

ol {
  margin: 0;
  padding: 0;
  list-style: none;
}

.cover {
  position: absolute;
  top: 0;
  width: var(--half);
  height: 100%;
  background:
    linear-gradient(
      var(--inward),
      #0005,
      #fff2 calc(var(--spine) * 0.45),
      #0006 var(--spine),
      transparent calc(var(--spine) + 3px) 85%,
      #0003
    ),
    repeating-linear-gradient(0deg, #0000000f 0 1px, transparent 1px 3px),
    repeating-linear-gradient(90deg, #ffffff0a 0 1px, transparent 1px 3px),
    var(--cloth);
  box-shadow: 0 0.08em 0 var(--dark-cloth), 0 0.3em 0.6em #0008;
}

.cover.red {
  --inward: to right;
  left: calc(50% - var(--half));
  border-radius: 0.24em 0.05em 0.05em 0.24em;
}

.cover.blue {
  --inward: to left;
  left: 50%;
  border-radius: 0.05em 0.24em 0.24em 0.05em;
}

h2 {
  display: grid;
  place-content: center;
  height: var(--head);
  margin: 0;
  color: #fbe3a1;
  font: 700 min(var(--cell) * 0.42, 4.6cqw) / 1.15 var(--font-heading);
  text-align: center;
  text-shadow: 0 1px 0 #0007;
}

h2 small {
  color: inherit;
  font: 600 max(0.5em, 10px) / 1.4 var(--font-print);
  letter-spacing: 0.18em;
  text-transform: uppercase;
}

/* A solved puzzle strains, slides apart, and then each book closes up the gaps in its pages. */
.tangle.apart {
  --parting: max(7cqw - 1.3rem, 0.3rem);
  --book: min(50cqw - var(--parting), var(--cell) * 8);
  --slide: 1.2s cubic-bezier(0.6, 0, 0.2, 1) 0.6s;
  --close-up: 0.7s cubic-bezier(0.5, 0, 0.2, 1) 1.7s;
}

.apart .books {
  height: calc(var(--head) + (var(--rows) / 2 + 0.3) * var(--cell));
  transition: height var(--close-up);
  animation: strain 0.6s;
}

.apart .cover {
  width: var(--book);
  transition: left var(--slide), width var(--slide);
}

.apart .cover.red {
  left: calc(50% - var(--parting) - var(--book));
}

.apart .cover.blue {
  left: calc(50% + var(--parting));
}

.below {
  height: calc((var(--rack-cells) + 0.8) * var(--cell));
}

.apart .below {
  height: 0;
  opacity: 0;
  visibility: hidden;
  transition: opacity 0.5s, visibility 0.5s, height var(--close-up);
}

@keyframes strain {
  20%, 60% { scale: 1.012 1; rotate: 0.3deg; }
  40%, 80% { scale: 1.022 1; rotate: -0.3deg; }
}

/* Red, blue, pen and highlighter all mean something, so the books keep their own colors. */
@media (forced-colors: active) {
  .books {
    forced-color-adjust: none;
  }

  .trying .books::after {
    border-color: CanvasText;
  }
}
