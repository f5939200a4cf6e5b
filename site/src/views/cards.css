dt {
  color: var(--cloth);
  font-family: var(--font-heading);
  font-weight: 700;
}

dd {
  margin: 0 0 0.4rem;
}

.tally {
  display: flex;
  align-items: center;
  gap: 0.4rem;
}

.tally :global(svg) {
  fill: var(--gold);
}

@media (forced-colors: active) {
  dt {
    forced-color-adjust: none;
    padding-inline: 0.3rem;
    background: var(--cloth);
    color: #fff;
  }
}
