p {
  margin: 0;
  padding: 0.4rem 0.5rem;
  border-radius: 0.4rem;
  background: #0003;
  color: var(--chalk);
  font-size: 0.9rem;
  text-align: center;
}

.clashing {
  background: #8f1d1d;
  color: #fff;
}

@media (forced-colors: active) {
  .clashing {
    forced-color-adjust: none;
    background: CanvasText;
    color: Canvas;
  }
}
