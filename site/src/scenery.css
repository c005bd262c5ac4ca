g { pointer-events: none }
path, circle {
  fill: none;
  stroke: var(--ink);
  stroke-width: 2.5;
  stroke-linecap: round;
  stroke-linejoin: round;
}
text { fill: var(--ink); font-size: 21px; text-anchor: middle }

.river { stroke: light-dark(#1c6aa0, #9ed3f5); stroke-width: 5; opacity: 0.35 }
.stream { stroke-width: 3 }
.mark { opacity: 0.3 }
.town { stroke-dasharray: 1 9; stroke-width: 3; opacity: 0.5 }
.place {
  font-family: var(--font-heading);
  font-size: 25px;
  font-style: italic;
  letter-spacing: 2px;
  opacity: 0.7;
}
.rule { opacity: 0.7 }
