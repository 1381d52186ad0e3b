.good { color: var(--vacant) }
.bad { color: var(--alarm) }

.shout {
  fill: currentColor;
  stroke: var(--night);
  stroke-width: 6;
  paint-order: stroke;
  font: 700 32px var(--font-heading);
  animation: shout 1.3s forwards;
}

@keyframes shout {
  from { scale: 0.4 }
  12% { scale: 1.15 }
  25%, 65% { scale: 1; opacity: 1 }
  to { opacity: 0 }
}
