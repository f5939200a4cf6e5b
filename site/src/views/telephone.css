svg {
  display: block;
  width: min(17rem, 45cqw);
  margin: 0.7em auto 0;
  animation: arrive 0.6s 2.2s backwards;
}

.shadow { fill: #0005; }
.shell { fill: var(--gold); }
.dark { fill: #a87c22; }
.dial { fill: var(--paper); }
.hole { fill: var(--desk); }
.red, .blue { fill: var(--cloth); }

.cord, .rings {
  fill: none;
  stroke: #a87c22;
  stroke-width: 2.5;
  stroke-linecap: round;
}

.rings {
  stroke: var(--chalk);
  animation: flash 1.4s 2.8s 3;
}

.receiver {
  transform-origin: 130px 50px;
  animation: ring 1.4s 2.8s 3;
}

@keyframes arrive {
  from { opacity: 0; translate: 0 1rem; }
}

@keyframes ring {
  5%, 15%, 25%, 35%, 45% { rotate: -4deg; translate: 0 -6px; }
  10%, 20%, 30%, 40%, 50% { rotate: 4deg; translate: 0 -6px; }
  60% { rotate: 0deg; translate: 0; }
}

@keyframes flash {
  75% { opacity: 0; }
}
