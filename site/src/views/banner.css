/* It keeps room for a long rule, so that the courtyard only jumps for one that wouldn't fit. */
header {
  display: grid;
  grid-template:
    "manager announcement tally buttons" minmax(5.75rem, auto)
    "timeline timeline timeline timeline" 1.5rem
    / auto 1fr auto auto;
  align-items: center;
  column-gap: 1.25rem;
  width: min(100%, 84rem);
  margin-inline: auto;
  padding: 0.25rem 1.5rem;
}

.manager { grid-area: manager; width: 4.75rem }
.announcement { grid-area: announcement; min-width: 0 }

h2 {
  margin: 0;
  color: var(--gold);
  font: 600 0.75rem var(--font-sans);
  letter-spacing: 0.12em;
  text-transform: uppercase;
}

.example { margin-left: 1em; color: #b9bfd3; font-weight: 400; letter-spacing: 0.02em; text-transform: none }

.steps { display: flex; gap: 1.5rem; margin: 0.15rem 0 0; padding: 0; list-style: none }
.steps li { display: grid; align-content: space-between; margin: 0; animation: announce 0.5s ease-out }
.steps b { font: 700 clamp(1.1rem, 2.3vw, 1.9rem) / 1.1 var(--font-heading) }
.several b { font-size: clamp(0.9rem, 1.5vw, 1.25rem); line-height: 1; text-wrap: balance }
.steps i { color: var(--gold); font-weight: 400 }
.formula { color: #9fd8ff; font: italic 1.1rem / 1.3 var(--font-heading); text-wrap: balance }
.several .formula { font-size: clamp(0.8rem, 1.25vw, 1rem) }
.sign { margin: 0; color: var(--alarm); font-size: 0.85rem; font-weight: 600; line-height: 1.2 }

.tally { grid-area: tally; text-align: center }
/* It keeps room for its figures to grow, so that they don't rewrap the announcement. */
.tally:has(.tips) { min-width: 11rem }
.tally p { margin: 0; line-height: 1.1 }
.score { display: inline-block; color: var(--vacant); font: 700 2.4rem / 1 var(--font-heading); animation: swell 0.4s }
.figures { display: flex; align-items: baseline; justify-content: center; gap: 0.5rem; white-space: nowrap }
.tips strong { display: inline-block; color: var(--gold); font: 700 1.4rem / 1 var(--font-heading); animation: swell 0.4s }
.stars { display: flex; justify-content: center; gap: 2px; color: var(--gold); font-size: 1.2rem }
.stars :global(svg) { fill: currentColor }
.lost { color: #5b648a; animation: swell 0.5s }
.lost :global(svg) { fill: none }

.buttons { grid-area: buttons; display: flex }

.timeline { grid-area: timeline; display: flex; align-items: center; font-size: 0.85rem; font-weight: 600; line-height: 1 }
[role="timer"] { width: 14em; white-space: nowrap }
.track { position: relative; flex: 1; height: 6px; overflow: hidden; border-radius: 3px; background: var(--gold) }
.track div { position: absolute; inset: 0 }
.moving { background: var(--alarm) }
.open { background: var(--vacant) }
.spent { background: #222b50 }

@keyframes announce { from { opacity: 0; transform: translateY(0.6rem) } }
@keyframes swell { from { transform: scale(1.6) } }

@media (max-width: 44rem) and (orientation: portrait), (width < 34rem) {
  header {
    grid-template:
      "tally buttons" minmax(2.5rem, auto)
      "announcement announcement" minmax(4.75rem, auto)
      "timeline timeline" 1.25rem
      / 1fr auto;
    column-gap: 0;
    padding: 0.25rem 0.75rem;
  }

  .tally { display: flex; align-items: center; gap: 1rem }
  li:only-child b { font-size: 1.25rem }
  .several { flex-direction: column; gap: 0.15rem }
}

@media (max-height: 32rem) and (orientation: landscape) and (width >= 34rem) {
  header { grid-template-rows: minmax(3.25rem, auto) 1rem; padding: 0 0.75rem; column-gap: 0.75rem }
  .steps li:only-child { display: flex; align-items: baseline; gap: 1rem }
}

@media (max-width: 60rem), (max-height: 32rem) {
  .manager, .several .formula { display: none }
  .score { font-size: 1.7rem }
  .tally:has(.tips) { min-width: 0; font-size: 0.7rem }
  .tips strong { font-size: 1.1rem }
}

/* Each figure goes above its word, to leave room for the stars. */
@media (width < 28rem) {
  .tally:has(.tips) { gap: 0.6rem }
  .tally:has(.tips) strong { display: block; font-size: 1.4rem }
  .tally:has(.tips) .stars { font-size: min(5.3vw, 1.2rem) }
}
