header {
  display: flex;
  flex-wrap: wrap;
  align-items: center;
  justify-content: center;
  gap: 0.75rem 3rem;
  padding: 1.25rem 1rem 0.75rem;
}

h1 { margin: 0; color: var(--gold); font-size: clamp(1.7rem, 4vw, 3rem); line-height: 1.1 }
hgroup p { color: var(--cream); font: italic 1.1rem var(--font-heading) }
.row { justify-content: center }
button { min-height: 2.9rem; font-size: 1rem }

@media (max-width: 60rem) {
  hgroup { text-align: center }
}

.best { color: var(--vacant) }
