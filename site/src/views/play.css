.good { color: var(--vacant) }
.bad { color: var(--alarm) }

.shout {
  fill: currentColor;
  stroke: var(--night);
  stroke-width: 6;
  paint-order: stroke;
  font: 700 32px var(--font-heading);
  animation: shout 1.3s forwards;
}

@keyframes shout {
  from { scale: 0.4 }
  12% { scale: 1.15 }
  25%, 65% { scale: 1; opacity: 1 }
  to { opacity: 0 }
}

.paused {
  position: absolute;
  justify-content: center;
  padding: 0.75rem 1.25rem;
  border: 1px solid var(--gold);
  border-radius: 0.75rem;
  background: var(--panel);
}

.paused h2 { margin: 0 0.5rem 0 0; color: var(--gold); font-size: 1.4rem }

/* The hotel is twice as long as it's broad, so these keep it at least 220 pixels long. */
.stage { min-height: 110px }
.stage.on-end { min-height: 220px }

/* The picture is measured against this, since a stage in a page that can grow has no set height. */
.pad {
  position: absolute;
  inset: 0;
  display: grid;
  place-items: center;
  container-type: size;
  touch-action: none;
  cursor: crosshair;
}

/* A wish takes its room from the advice, or has room kept for it, so the picture doesn't jump. */
footer { display: flex; width: min(100%, 84rem); margin-inline: auto }
.advice { flex: 5; padding-inline: 0.5rem }
.wish { display: grid; place-items: center; text-align: center }
.wish.spoken { flex: 4; padding-left: 0.5rem }

.wish p {
  margin: 0;
  padding: 0.2em 0.7em;
  border-radius: 1em;
  color: var(--night);
  background: var(--vacant);
  font: 700 clamp(0.85rem, 2vw, 1.3rem) / 1.15 var(--font-heading);
  white-space: nowrap;
  animation: fade-in 0.3s;
}

.wish .missed {
  padding: 0;
  color: var(--gold);
  background: none;
  font: clamp(0.8rem, 1.4vw, 1.1rem) / 1.15 var(--font-sans);
  white-space: normal;
}

@media (width < 35rem) {
  footer { display: block }
  .wish, .wish.spoken { min-height: 1.85rem; padding: 0 0.5rem }
  .wish p:not(.missed) { font-size: 1rem }
}
