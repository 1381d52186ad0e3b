.good { color: var(--vacant) }
.bad { color: var(--alarm) }

.shout {
  fill: currentColor;
  stroke: var(--night);
  stroke-width: 6;
  paint-order: stroke;
  font: 700 32px var(--font-heading);
  animation: shout 1.3s forwards;
}

@keyframes shout {
  from { scale: 0.4 }
  12% { scale: 1.15 }
  25%, 65% { scale: 1; opacity: 1 }
  to { opacity: 0 }
}

.paused {
  position: absolute;
  justify-content: center;
  padding: 0.75rem 1.25rem;
  border: 1px solid var(--gold);
  border-radius: 0.75rem;
  background: var(--panel);
}

.paused h2 { margin: 0 0.5rem 0 0; color: var(--gold); font-size: 1.4rem }

.pad { position: absolute; inset: 0; display: grid; place-items: center; touch-action: none; cursor: crosshair }
